// Every way in which a folder from an earlier version differs, and how it's read all the same. A
// journey has to show what went on in that run, and not what would today.
//
// One difference needs no code here. A stage's name may be longer than is now allowed, so only a
// new run calls `Pipeline.check_name_sizes`.
import io
import ./comments { CommentRule }
import ./lines { Lines, end_last_line }
import ./pipeline { Pipeline }
import ./run_folder { Release, SavedRun, batch_file, report_file, tape_file }

// An old folder has no checksums, so its files are taken as they're found.
pub fn can_check(saved: SavedRun, file: Str) -> Bool { saved.checksums.has(file) }

// So a pipe's copy may have lost its last newline without being refused.
pub fn with_last_newline(take written: List<u8>) -> Lines {
  end_last_line(edit written)
  written
}

// An old run took even a claim's record for a comment.
pub fn comment_rule(saved: SavedRun, input: [u8]) -> CommentRule {
  if saved.keeps_hash_claims { CommentRule.of(input) } else { CommentRule.every_hash_line() }
}

// An old run didn't record whether it released its batch.
pub fn release(saved: SavedRun, folder: io.Folder, plan: Pipeline) -> Release {
  saved.release else infer_release(folder, plan)
}

// The report shows whether the run was held. If it wasn't, only the batch itself shows that it was
// written.
fn infer_release(folder: io.Folder, plan: Pipeline) -> Release {
  report = folder.read_text(report_file) catch _ { return :unknown }
  stage_rows = report.lines().slice(1, plan.stages.size + 1) else return :unknown
  verdicts = stage_rows.map(row => row.words().last() else "")
  if verdicts.any(word => word is "UNBALANCED" | "UNFINISHED" | "FAILED") { return :not_released }
  if not verdicts.all(word => word == "balanced") { return :unknown }

  found = folder.read(batch_file) catch _ { return :unknown }
  batch = plan.pipes_into(:batch).flat_map(pipe => folder.read(tape_file(plan, pipe)))
  if found == batch { :released } else { :unknown }
}
