// The folder that one run leaves behind: what went through each pipe, and the batch if it's
// released.
import io
import json { Json }
import ./audit { Cleared }
import ./pipeline { Pipe, Pipeline, pipes_of }
import ./traffic { Ending, StageRun, Tape, Traffic, carried_by }

// What a run did with its batch. The folder's other files can't tell, since people move them.
pub type Release = released | not_released | unknown

// What the tapes don't show. An old folder has no `release`.
data SavedStage { ending: Ending, main_closed: Bool, reject_closed: Bool }
data SavedRun { stages: List<SavedStage>, release: Release? = none }

SavedRun is Json { is_saved = true }

pub fn batch_file(folder: Path) -> Path { "{folder}/batch.csv" }
pub fn report_file(folder: Path) -> Path { "{folder}/report.txt" }
pub fn log_file(folder: Path, stage: Str) -> Path { "{folder}/logs/{stage}.log" }
fn rejects_file(folder: Path) -> Path { "{folder}/rejects.csv" }
fn draft_file(folder: Path) -> Path { "{folder}/.batch-draft" }
fn pipeline_file(folder: Path) -> Path { "{folder}/pipeline.json" }
fn endings_file(folder: Path) -> Path { "{folder}/endings.json" }

fn tape_file(folder: Path, plan: Pipeline, pipe: Pipe) -> Path {
  "{folder}/pipes/{plan.pipe_name(pipe)}.csv"
}

// Takes a new or empty folder for this run, and returns false for any other. If a folder could be
// used again, an earlier night's batch could pass for the batch of a run that was held.
pub fn reserve(folder: Path) -> Bool {
  io.make_folders(folder)
  _lock = io.lock("{folder}/")
  if not io.list_names(folder).is_empty() { return false }
  io.make_folders("{folder}/logs")
  io.make_folders("{folder}/pipes")
  true
}

// Keeps `load` waiting, so that it can't call a batch unreleased just before it's released.
pub fn lock(folder: Path) -> io.Lock { io.lock("{folder}/") }

spec fn has_saved(file: Path, contents: [u8]) -> Bool {
  any io.save(path, bytes, _) returned _ { path.display() == file.display() and bytes == contents }
}

pub fn save_evidence(folder: Path, plan: Pipeline, seen: Traffic, report: Str) {
  claim before save_endings(_, _, status) {
    status is :not_released and every pipe in pipes_of(plan.stages.size) {
      has_saved(tape_file(folder, plan, pipe), carried_by(pipe, seen))
    }
  }

  claim if succeeds { save_endings returned _ }

  io.save(report_file(folder), report)
  for pipe in plan.pipes() { io.save(tape_file(folder, plan, pipe), seen.bytes_in(pipe)) }
  io.save(pipeline_file(folder), plan.source)

  // This comes last, so that `load` never takes a part of the evidence for the whole.
  save_endings(folder, seen, :not_released)
}

fn save_endings(folder: Path, seen: Traffic, status: Release) {
  stages = seen.runs.map(run => SavedStage {
    ending: run.ending,
    main_closed: run.main.is_closed,
    reject_closed: run.reject.is_closed,
  })

  io.save(endings_file(folder), json.encode(SavedRun { stages, release: status }))
}

// The batch appears whole or not at all, and last, so whoever finds it finds everything else too.
// Its record can't change in the same step, so that says `unknown` until `confirm_release`.
pub fn release(folder: Path, seen: Traffic, cleared: Cleared) {
  // What becomes batch.csv is the cleared batch, and by then the record doesn't deny a release.
  claim before io.rename(from, to) {
    to.display() == batch_file(folder).display()
      and has_saved(from, cleared.batch)
      and has_saved(rejects_file(folder), cleared.rejects)
      and last save_endings(_, _, status) returned _
      and status is :unknown
  }

  claim succeeds == io.rename returned _

  io.save(rejects_file(folder), cleared.rejects)

  // This is slow and may fill the disk, so the record stays `not_released` until it's done.
  io.save(draft_file(folder), cleared.batch)
  {
    save_endings(folder, seen, :unknown)
    io.rename(draft_file(folder), batch_file(folder))
  } catch e {
    withdraw_draft(folder, seen) catch _ {}  // The record is true without this, only less exact.
    fail e
  }
}

// A rename can fail after it has taken effect, but then the draft is gone.
fn withdraw_draft(folder: Path, seen: Traffic) {
  if not io.exists(draft_file(folder)) { return }
  io.remove(draft_file(folder))
  save_endings(folder, seen, :not_released)
}

pub fn confirm_release(folder: Path, seen: Traffic) { save_endings(folder, seen, :released) }

pub data PastRun { plan: Pipeline, seen: Traffic, release: Release }

pub table Unreadable | message: Str {
  unfinished         | "no run has finished in this folder"
  damaged            | "its pipeline.json or endings.json is damaged"
}

// Reads a run back, with only what `select` keeps of each tape.
pub fn load(folder: Path, select: fn([u8]) -> List<u8>) -> PastRun {
  (_lock, endings) = {
    (io.Folder.open_to_read(folder).lock(shared: true), io.read(endings_file(folder)))
  } catch io.Error { reason: :missing, .. } {
    fail Unreadable.unfinished
  }

  saved = json.decode<SavedRun>(endings) catch _ { fail Unreadable.damaged }
  source = io.read(pipeline_file(folder))
  plan = pipeline.parse(source) catch _ { fail Unreadable.damaged }
  if saved.stages.size != plan.stages.size { fail Unreadable.damaged }

  var seen = Traffic { input: select(io.read(tape_file(folder, plan, :input))), runs: [] }
  for at, stage in saved.stages {
    main = select(io.read(tape_file(folder, plan, :main(at))))
    reject = select(io.read(tape_file(folder, plan, :reject(at))))
    seen.runs.push(StageRun {
      main: Tape { bytes: main, is_closed: stage.main_closed },
      reject: Tape { bytes: reject, is_closed: stage.reject_closed },
      ending: stage.ending,
    })
  }

  PastRun { plan, seen, release: saved.release else infer_release(folder, plan) }
}

// An old folder's report shows whether its run was held. If it wasn't, only the batch itself shows
// that it was written.
fn infer_release(folder: Path, plan: Pipeline) -> Release {
  report = io.read_text(report_file(folder)) catch _ { return :unknown }
  stage_rows = report.lines().slice(1, plan.stages.size + 1) else return :unknown
  verdicts = stage_rows.map(row => row.words().last() else "")
  if verdicts.any(word => word is "UNBALANCED" | "UNFINISHED" | "FAILED") { return :not_released }
  if not verdicts.all(word => word == "balanced") { return :unknown }

  found = io.read(batch_file(folder)) catch _ { return :unknown }
  batch = plan.pipes_into(:batch).flat_map(pipe => io.read(tape_file(folder, plan, pipe)))
  if found == batch { :released } else { :unknown }
}
