// Reads a run back from its folder, for a journey or a list of changes.
import crc
import io
import json
import ./comments { CommentRule }
import ./lines { Lines }
import ./old_folders
import ./pipeline { Pipe, Pipeline }
import ./run_folder { Release, SavedRun, endings_file, pipeline_file, tape_file }
import ./traffic { StageRun, Tape, Traffic }

pub data PastRun { plan: Pipeline, seen: Traffic, release: Release }

pub type Unreadable = not_folder | unfinished | damaged | changed(Text)

pub fn Unreadable.message(self) -> Text {
  match self {
    :not_folder => "it isn't a folder"
    :unfinished => "no run has finished in this folder"
    :damaged => "its pipeline.json or endings.json is damaged"
    :changed(file) => "its {file} has changed since the run"
  }
}

// The run has no comments, and only what `select` keeps of each tape.
pub fn load(path: Path, select: fn(take Lines) -> Lines) -> PastRun {
  folder = io.Folder.open_to_read(path) catch e {
    if e.reason is :missing { fail Unreadable.unfinished }
    if e.reason is :not_folder { fail Unreadable.not_folder }
    fail e
  }

  _lock = run_folder.lock_to_read(folder)
  endings = folder.read(endings_file) catch io.Error { reason: :missing, .. } {
    fail Unreadable.unfinished
  }

  saved = json.decode<SavedRun>(endings) catch _ { fail Unreadable.damaged }
  source = read_evidence(folder, pipeline_file, saved)
  plan = pipeline.parse(source) catch _ { fail Unreadable.damaged }
  if saved.stages.size != plan.stages.size { fail Unreadable.damaged }

  input = read_copy(folder, plan, :input, saved)
  comment_rule = old_folders.comment_rule(saved, input)
  var seen = Traffic { input: select(input), runs: [] }

  for at, stage in saved.stages {
    main = select(read_tape(folder, plan, :main(at), saved, comment_rule))
    reject = select(read_tape(folder, plan, :reject(at), saved, comment_rule))
    seen.runs.push(StageRun {
      main: Tape { bytes: main, is_closed: stage.main_closed },
      reject: Tape { bytes: reject, is_closed: stage.reject_closed },
      ending: stage.ending,
    })
  }

  PastRun { plan, seen, release: old_folders.release(saved, folder, plan) }
}

// What went on from a pipe, which is its copy without any comments.
fn read_tape(
  folder: io.Folder,
  plan: Pipeline,
  pipe: Pipe,
  saved: SavedRun,
  comment_rule: CommentRule,
) -> Lines {
  written = read_copy(folder, plan, pipe, saved)
  if plan.allows_comments(pipe) { comments.remove(written, comment_rule) } else { written }
}

fn read_copy(folder: io.Folder, plan: Pipeline, pipe: Pipe, saved: SavedRun) -> Lines {
  old_folders.with_last_newline(read_evidence(folder, tape_file(plan, pipe), saved))
}

fn read_evidence(folder: io.Folder, file: Str, saved: SavedRun) -> List<u8> {
  contents = folder.read(file)
  if old_folders.can_check(saved, file) and saved.checksums[file] != crc.crc32(0, contents) {
    fail Unreadable.changed(file)
  }

  contents
}
