// The folder that one run leaves behind: what went through each pipe, and the batch if it's
// released.
import crc
import io
import json { Json }
import system
import ./audit { Cleared }
import ./comments { CommentRule }
import ./lines { end_last_line }
import ./pipeline { Pipe, Pipeline, pipes_of }
import ./traffic { Ending, StageRun, Tape, Traffic, written_in }

// What a run did with its batch. The folder's other files can't tell, since people move them.
pub type Release = released | not_released | unknown

// The CRC-32 of each file that a journey is made from, by name.
type Checksums = Map<Text, u32>

// What the tapes don't show. An old folder has no `release` or `checksums`.
data SavedStage { ending: Ending, main_closed: Bool, reject_closed: Bool }

data SavedRun {
  stages: List<SavedStage>,
  release: Release? = none,
  checksums: Checksums = Map(),
  keeps_hash_claims: Bool = false,  // An old run took even a claim's record for a comment.
}

SavedRun is Json { is_saved = true }

pub const batch_file = "batch.csv"
pub const report_file = "report.txt"
const rejects_file = "rejects.csv"
const draft_file = ".batch-draft"
const pipeline_file = "pipeline.json"
const endings_file = "endings.json"

fn tape_file(plan: Pipeline, pipe: Pipe) -> Text { "pipes/{plan.pipe_name(pipe)}.csv" }

// A run's own folder. It's kept open and written through `top`, because by the end of a long run
// `path` may lead to another run's. `pipes` tells a folder that has been emptied and used again.
pub type RunFolder { pub readonly path: Path, top: io.Folder, pipes: io.Folder }

// Takes a new or empty folder for this run, and returns none for any other. If a folder could be
// used again, an earlier night's batch could pass for the batch of a run that was held.
pub fn reserve(path: Path) -> RunFolder? {
  top = io.Folder.open_or_create(path)
  _lock = top.lock()
  if not top.list_names().is_empty() { return none }
  top.make_folders("logs")
  top.make_folders("pipes")
  pipes = top.subfolder("pipes")
  RunFolder { path, top, pipes }
}

pub type LogFile { file: io.File }

const owner_only = 0x180  // This is mode 600.

pub fn open_log(folder: RunFolder, stage: Str) -> LogFile {
  LogFile { file: folder.top.open_to_write("logs/{stage}.log", mode: owner_only, durable: false) }
}

pub fn LogFile.add(self, bytes: [u8]) { @file.add(bytes) }
pub fn LogFile.size(self) -> Size { @file.size() }
pub fn LogFile.handle(self) -> read system.OpenFile { @file.handle }

// Keeps `load` waiting, so that it can't call a batch unreleased just before it's released, and
// keeps `reserve` waiting too. Returns none if the run no longer has this folder under its name.
pub fn lock(folder: RunFolder) -> io.Lock? {
  held = folder.top.lock()
  ours = try folder.pipes.stat()
  found = try io.stat("{folder.path}/pipes")
  if found.is_same_file(ours) { held } else { none }
}

spec fn has_saved(folder: RunFolder, file: Str, contents: [u8]) -> Bool {
  any io.Folder.save(place, name, bytes, _, _) returned _ {
    place.name == folder.top.name and name == file and bytes == contents
  }
}

pub fn save_evidence(folder: RunFolder, plan: Pipeline, seen: Traffic, report: Str) {
  claim before save_endings(_, _, _, status) {
    status is :not_released and every pipe in pipes_of(plan.stages.size) {
      has_saved(folder, tape_file(plan, pipe), written_in(pipe, seen))
    }
  }

  claim if succeeds { save_endings returned _ }

  folder.top.save(report_file, report)
  for pipe in plan.pipes() {
    folder.top.save(tape_file(plan, pipe), seen.written_to(pipe))
  }

  folder.top.save(pipeline_file, plan.source)

  // This comes last, so that `load` never takes a part of the evidence for the whole.
  save_endings(folder, plan, seen, :not_released)
}

fn save_endings(folder: RunFolder, plan: Pipeline, seen: Traffic, status: Release) {
  stages = seen.runs.map(run => SavedStage {
    ending: run.ending,
    main_closed: run.main.is_closed,
    reject_closed: run.reject.is_closed,
  })

  var checksums: Checksums =
    Map.of(plan.pipes(), pipe => (tape_file(plan, pipe), crc.crc32(0, seen.written_to(pipe))))
  checksums[pipeline_file] = crc.crc32(0, plan.source)
  saved = SavedRun { stages, release: status, checksums, keeps_hash_claims: true }
  folder.top.save(endings_file, json.encode(saved))
}

// The batch appears whole or not at all, and last, so whoever finds it finds everything else too.
// Its record can't change in the same step, so that says `unknown` until `confirm_release`.
pub fn release(folder: RunFolder, plan: Pipeline, seen: Traffic, cleared: Cleared) {
  // What becomes batch.csv is the cleared batch, and by then the record doesn't deny a release.
  claim before io.Folder.rename(place, from, to) {
    place.name == folder.top.name
      and to == batch_file
      and has_saved(folder, from, cleared.batch)
      and has_saved(folder, rejects_file, cleared.rejects)
      and last save_endings(_, _, _, status) returned _
      and status is :unknown
  }

  claim succeeds == io.Folder.rename returned _

  folder.top.save(rejects_file, cleared.rejects)

  // This is slow and may fill the disk, so the record stays `not_released` until it's done.
  folder.top.save(draft_file, cleared.batch)
  {
    save_endings(folder, plan, seen, :unknown)
    folder.top.rename(draft_file, batch_file)
  } catch e {
    // The record is true without this, only less exact.
    withdraw_draft(folder, plan, seen) catch _ {}
    fail e
  }
}

// A rename can fail after it has taken effect, but then the draft is gone.
fn withdraw_draft(folder: RunFolder, plan: Pipeline, seen: Traffic) {
  if not folder.top.exists(draft_file) { return }
  folder.top.remove(draft_file)
  save_endings(folder, plan, seen, :not_released)
}

pub fn confirm_release(folder: RunFolder, plan: Pipeline, seen: Traffic) {
  save_endings(folder, plan, seen, :released)
}

pub data PastRun { plan: Pipeline, seen: Traffic, release: Release }

pub type Unreadable = not_folder | unfinished | damaged | changed(Text)

pub fn Unreadable.message(self) -> Text {
  match self {
    :not_folder => "it isn't a folder"
    :unfinished => "no run has finished in this folder"
    :damaged => "its pipeline.json or endings.json is damaged"
    :changed(file) => "its {file} has changed since the run"
  }
}

fn read_evidence(folder: io.Folder, file: Str, saved: SavedRun) -> List<u8> {
  contents = folder.read(file)
  if saved.checksums.get(file) is some(sum) and sum != crc.crc32(0, contents) {
    fail Unreadable.changed(file)
  }

  contents
}

// What went on from a pipe, which is its copy without any comments.
fn read_tape(
  folder: io.Folder,
  plan: Pipeline,
  pipe: Pipe,
  saved: SavedRun,
  comment_rule: CommentRule,
) -> List<u8> {
  var written = read_evidence(folder, tape_file(plan, pipe), saved)
  if not plan.allows_comments(pipe) { return written }
  end_last_line(edit written)
  comments.remove(written, comment_rule)
}

// Reads a run back, with no comments, and only what `select` keeps of each tape.
pub fn load(path: Path, select: fn([u8]) -> List<u8>) -> PastRun {
  folder = io.Folder.open_to_read(path) catch e {
    if e.reason is :missing { fail Unreadable.unfinished }
    if e.reason is :not_folder { fail Unreadable.not_folder }
    fail e
  }

  _lock = folder.lock(shared: true)
  endings = folder.read(endings_file) catch io.Error { reason: :missing, .. } {
    fail Unreadable.unfinished
  }

  saved = json.decode<SavedRun>(endings) catch _ { fail Unreadable.damaged }
  source = read_evidence(folder, pipeline_file, saved)
  plan = pipeline.parse(source) catch _ { fail Unreadable.damaged }
  if saved.stages.size != plan.stages.size { fail Unreadable.damaged }

  // A journey has to show what went on in that run, and not what would today.
  input = read_evidence(folder, tape_file(plan, :input), saved)
  comment_rule = CommentRule.of(if saved.keeps_hash_claims { input } else { [] })
  var seen = Traffic { input: select(input), runs: [] }

  for at, stage in saved.stages {
    main = select(read_tape(folder, plan, :main(at), saved, comment_rule))
    reject = select(read_tape(folder, plan, :reject(at), saved, comment_rule))
    seen.runs.push(StageRun {
      main: Tape { bytes: main, is_closed: stage.main_closed },
      reject: Tape { bytes: reject, is_closed: stage.reject_closed },
      ending: stage.ending,
    })
  }

  PastRun { plan, seen, release: saved.release else infer_release(folder, plan) }
}

// An old folder's report shows whether its run was held. If it wasn't, only the batch itself shows
// that it was written.
fn infer_release(folder: io.Folder, plan: Pipeline) -> Release {
  report = folder.read_text(report_file) catch _ { return :unknown }
  stage_rows = report.lines().slice(1, plan.stages.size + 1) else return :unknown
  verdicts = stage_rows.map(row => row.words().last() else "")
  if verdicts.any(word => word is "UNBALANCED" | "UNFINISHED" | "FAILED") { return :not_released }
  if not verdicts.all(word => word == "balanced") { return :unknown }

  found = folder.read(batch_file) catch _ { return :unknown }
  batch = plan.pipes_into(:batch).flat_map(pipe => folder.read(tape_file(plan, pipe)))
  if found == batch { :released } else { :unknown }
}
