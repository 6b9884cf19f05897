// The folder that one run leaves behind: what went through each pipe, and the batch if it's
// released.
import io
import ./audit { Cleared }
import ./pipeline { Pipe, Pipeline }
import ./traffic { Traffic }

pub fn batch_file(folder: Path) -> Path { "{folder}/batch.csv" }
pub fn report_file(folder: Path) -> Path { "{folder}/report.txt" }
pub fn log_file(folder: Path, stage: Str) -> Path { "{folder}/logs/{stage}.log" }

fn tape_file(folder: Path, plan: Pipeline, pipe: Pipe) -> Path {
  "{folder}/pipes/{plan.pipe_name(pipe)}.csv"
}

// Takes a new or empty folder for this run, and returns false for any other. If a folder could be
// used again, an earlier night's batch could pass for the batch of a run that was held.
pub fn reserve(folder: Path) -> Bool {
  io.make_folders(folder)
  _lock = io.lock("{folder}/")
  if not io.list_names(folder).is_empty() { return false }
  io.make_folders("{folder}/logs")
  io.make_folders("{folder}/pipes")
  true
}

pub fn save_evidence(folder: Path, plan: Pipeline, seen: Traffic, report: Str) {
  io.save(report_file(folder), report)
  for pipe in plan.pipes() { io.save(tape_file(folder, plan, pipe), seen.bytes_in(pipe)) }
}

// The batch appears whole or not at all, and last, so whoever finds it finds everything else too.
pub fn release(folder: Path, cleared: Cleared) {
  io.save("{folder}/rejects.csv", cleared.rejects)
  io.save(batch_file(folder), cleared.batch)
}
