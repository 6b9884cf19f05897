// Writes the folder that one run leaves behind: what went through each pipe, and the batch if it's
// released. past_runs.stet reads it back.
import crc
import io
import json { Json }
import system
import ./audit { Cleared }
import ./pipeline { Pipe, Pipeline, pipes_of }
import ./traffic { Ending, Traffic, written_in }

// What a run did with its batch. The folder's other files can't tell, since people move them.
pub type Release = released | not_released | unknown

// The CRC-32 of each file that a journey is made from, by name.
type Checksums = Map<Text, u32>

pub data SavedStage { ending: Ending, main_closed: Bool, reject_closed: Bool }

// What the tapes don't show. The defaults are for the sake of old_folders.stet.
pub data SavedRun {
  stages: List<SavedStage>,
  release: Release? = none,
  checksums: Checksums = Map(),
  keeps_hash_claims: Bool = false,
}

pub SavedRun is Json { is_saved = true }

pub const batch_file = "batch.csv"
pub const report_file = "report.txt"
const rejects_file = "rejects.csv"
const draft_file = ".batch-draft"
pub const pipeline_file = "pipeline.json"
pub const endings_file = "endings.json"

pub fn tape_file(plan: Pipeline, pipe: Pipe) -> Text { "pipes/{plan.pipe_name(pipe)}.csv" }

// A run's own folder. It's kept open and written through `top`, because by the end of a long run
// `path` may lead to another run's. `pipes` tells a folder that has been emptied and used again.
pub type RunFolder { pub readonly path: Path, top: io.Folder, pipes: io.Folder }

// Takes a new or empty folder for this run, and returns none for any other. If a folder could be
// used again, an earlier night's batch could pass for the batch of a run that was held.
pub fn reserve(path: Path) -> RunFolder? {
  top = io.Folder.open_or_create(path)
  _lock = top.lock()
  if not top.list_names().is_empty() { return none }
  top.make_folders("logs")
  top.make_folders("pipes")
  pipes = top.subfolder("pipes")
  RunFolder { path, top, pipes }
}

pub type LogFile { file: io.File }

const owner_only = 0x180  // This is mode 600.

pub fn open_log(folder: RunFolder, stage: Str) -> LogFile {
  LogFile { file: folder.top.open_to_write("logs/{stage}.log", mode: owner_only, durable: false) }
}

pub fn LogFile.add(self, bytes: [u8]) { @file.add(bytes) }
pub fn LogFile.size(self) -> Size { @file.size() }
pub fn LogFile.handle(self) -> read system.OpenFile { @file.handle }

// Waits for a run that's saving its files, so that a reader can't call a batch unreleased just
// before it's released.
pub fn lock_to_read(folder: io.Folder) -> io.Lock { folder.lock(shared: true) }

// Keeps `lock_to_read` and `reserve` waiting. Returns none if the run no longer has this folder
// under its name.
pub fn lock(folder: RunFolder) -> io.Lock? {
  held = folder.top.lock()
  ours = try folder.pipes.stat()
  found = try io.stat("{folder.path}/pipes")
  if found.is_same_file(ours) { held } else { none }
}

spec fn has_saved(folder: RunFolder, file: Str, contents: [u8]) -> Bool {
  any io.Folder.save(place, name, bytes, _, _) returned _ {
    place.name == folder.top.name and name == file and bytes == contents
  }
}

pub fn save_evidence(folder: RunFolder, plan: Pipeline, seen: Traffic, report: Str) {
  claim before save_endings(_, _, _, status) {
    status is :not_released and every pipe in pipes_of(plan.stages.size) {
      has_saved(folder, tape_file(plan, pipe), written_in(pipe, seen))
    }
  }

  claim if succeeds { save_endings returned _ }

  folder.top.save(report_file, report)
  for pipe in plan.pipes() {
    folder.top.save(tape_file(plan, pipe), seen.written_to(pipe))
  }

  folder.top.save(pipeline_file, plan.source)

  // This comes last, so that a reader never takes a part of the evidence for the whole.
  save_endings(folder, plan, seen, :not_released)
}

fn save_endings(folder: RunFolder, plan: Pipeline, seen: Traffic, status: Release) {
  stages = seen.runs.map(run => SavedStage {
    ending: run.ending,
    main_closed: run.main.is_closed,
    reject_closed: run.reject.is_closed,
  })

  var checksums: Checksums =
    Map.of(plan.pipes(), pipe => (tape_file(plan, pipe), crc.crc32(0, seen.written_to(pipe))))
  checksums[pipeline_file] = crc.crc32(0, plan.source)
  saved = SavedRun { stages, release: status, checksums, keeps_hash_claims: true }
  folder.top.save(endings_file, json.encode(saved))
}

// The batch appears whole or not at all, and last, so whoever finds it finds everything else too.
// Its record can't change in the same step, so that says `unknown` until `confirm_release`.
pub fn release(folder: RunFolder, plan: Pipeline, seen: Traffic, cleared: Cleared) {
  // What becomes batch.csv is the cleared batch, and by then the record doesn't deny a release.
  claim before io.Folder.rename(place, from, to) {
    place.name == folder.top.name
      and to == batch_file
      and has_saved(folder, from, cleared.batch)
      and has_saved(folder, rejects_file, cleared.rejects)
      and last save_endings(_, _, _, status) returned _
      and status is :unknown
  }

  claim succeeds == io.Folder.rename returned _

  folder.top.save(rejects_file, cleared.rejects)

  // This is slow and may fill the disk, so the record stays `not_released` until it's done.
  folder.top.save(draft_file, cleared.batch)
  {
    save_endings(folder, plan, seen, :unknown)
    folder.top.rename(draft_file, batch_file)
  } catch e {
    // The record is true without this, only less exact.
    withdraw_draft(folder, plan, seen) catch _ {}
    fail e
  }
}

// A rename can fail after it has taken effect, but then the draft is gone.
fn withdraw_draft(folder: RunFolder, plan: Pipeline, seen: Traffic) {
  if not folder.top.exists(draft_file) { return }
  folder.top.remove(draft_file)
  save_endings(folder, plan, seen, :not_released)
}

pub fn confirm_release(folder: RunFolder, plan: Pipeline, seen: Traffic) {
  save_endings(folder, plan, seen, :released)
}
