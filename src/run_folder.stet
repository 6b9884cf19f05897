// The folder that one run leaves behind: what went through each pipe, and the batch if it's
// released.
import io
import json { Json }
import ./audit { Cleared }
import ./pipeline { Pipe, Pipeline }
import ./traffic { Ending, StageRun, Tape, Traffic }

// What the tapes don't show.
data SavedStage { ending: Ending, main_closed: Bool, reject_closed: Bool }
data SavedRun { stages: List<SavedStage> }

SavedRun is Json { is_saved = true }

pub fn batch_file(folder: Path) -> Path { "{folder}/batch.csv" }
pub fn report_file(folder: Path) -> Path { "{folder}/report.txt" }
pub fn log_file(folder: Path, stage: Str) -> Path { "{folder}/logs/{stage}.log" }
fn pipeline_file(folder: Path) -> Path { "{folder}/pipeline.json" }
fn endings_file(folder: Path) -> Path { "{folder}/endings.json" }

fn tape_file(folder: Path, plan: Pipeline, pipe: Pipe) -> Path {
  "{folder}/pipes/{plan.pipe_name(pipe)}.csv"
}

// Takes a new or empty folder for this run, and returns false for any other. If a folder could be
// used again, an earlier night's batch could pass for the batch of a run that was held.
pub fn reserve(folder: Path) -> Bool {
  io.make_folders(folder)
  _lock = io.lock("{folder}/")
  if not io.list_names(folder).is_empty() { return false }
  io.make_folders("{folder}/logs")
  io.make_folders("{folder}/pipes")
  true
}

pub fn save_evidence(folder: Path, plan: Pipeline, seen: Traffic, report: Str) {
  io.save(report_file(folder), report)
  for pipe in plan.pipes() { io.save(tape_file(folder, plan, pipe), seen.bytes_in(pipe)) }
  io.save(pipeline_file(folder), plan.source)

  // This comes last, so that `load` never takes a part of the evidence for the whole.
  stages = seen.runs.map(run => SavedStage {
    ending: run.ending,
    main_closed: run.main.is_closed,
    reject_closed: run.reject.is_closed,
  })

  io.save(endings_file(folder), json.encode(SavedRun { stages }))
}

// The batch appears whole or not at all, and last, so whoever finds it finds everything else too.
pub fn release(folder: Path, cleared: Cleared) {
  io.save("{folder}/rejects.csv", cleared.rejects)
  io.save(batch_file(folder), cleared.batch)
}

pub data PastRun { plan: Pipeline, seen: Traffic, was_released: Bool }

pub table Unreadable | message: Str {
  unfinished         | "no run has finished in this folder"
  damaged            | "its pipeline.json or endings.json is damaged"
}

// Reads a run back, with only what `select` keeps of each tape.
pub fn load(folder: Path, select: fn([u8]) -> List<u8>) -> PastRun {
  endings = io.read(endings_file(folder)) catch io.Error { reason: :missing, .. } {
    fail Unreadable.unfinished
  }

  saved = json.decode<SavedRun>(endings) catch _ { fail Unreadable.damaged }
  source = io.read(pipeline_file(folder))
  plan = pipeline.parse(source) catch _ { fail Unreadable.damaged }
  if saved.stages.size != plan.stages.size { fail Unreadable.damaged }

  var seen = Traffic { input: select(io.read(tape_file(folder, plan, :input))), runs: [] }
  for at, stage in saved.stages {
    main = select(io.read(tape_file(folder, plan, :main(at))))
    reject = select(io.read(tape_file(folder, plan, :reject(at))))
    seen.runs.push(StageRun {
      main: Tape { bytes: main, is_closed: stage.main_closed },
      reject: Tape { bytes: reject, is_closed: stage.reject_closed },
      ending: stage.ending,
    })
  }

  PastRun { plan, seen, was_released: io.exists(batch_file(folder)) }
}
