// Copies each stage's standard error to its log. A stage is given a pipe and not the file, which it
// would empty by opening /dev/stderr.
import io
import net
import system
import tasks
import ./pipeline { Stage }
import ./processes { CannotStart }
import ./run_folder { RunFolder }
import ./traffic { StageRun }

pub type StageLog {
  stage: Text,
  file: run_folder.LogFile,
  our_end: net.Conn,
  pub its_end: net.Conn,
}

pub fn StageLog.open(folder: RunFolder, stage: Stage) -> StageLog {
  file = run_folder.open_log(folder, stage.name) catch e {
    fail CannotStart { stage: stage.name, reason: e.reason }
  }

  (our_end, its_end) = processes.new_pipe(stage)
  StageLog { stage: stage.name, file, our_end, its_end }
}

// Keeps the logs until `work` ends. A cancel doesn't stop that, since stages write as they stop.
pub inline fn while_logging(
  logs: [StageLog],
  work: fn() -> List<StageRun> fails CannotStart,
) -> List<StageRun> {
  ended = tasks.Notify.new()
  tasks.cancel_when(
    () => {
      _ending = WakeOnDrop { key: ended }
      work()
    },
    () => tasks.uncanceled(forever, () => {
      tasks.cancel_on_wake(ended, () => {
        tasks.each_index(logs.size, at => logs[at].follow())
        _ = tasks.sleep(forever)
      })

      for log in logs { log.finish() }
    }),
  )
}

unique type WakeOnDrop { key: tasks.Notify } cleanup key.wake_all()

// A log that can't be written isn't the stage's fault, so its pipe is still read.
fn StageLog.follow(self) {
  var bytes = List<u8>(), has_warned = false
  while Net.read(@our_end, edit bytes, 1 << 16) is :ok(_) {
    tasks.uncanceled(forever, () => @file.add(bytes)) catch e {
      if not has_warned { @warn(e.reason) }
      has_warned = true
    }

    bytes.clear()
  }
}

// The most that Linux lets a pipe hold, unless it's told otherwise.
const max_pipe_bytes = 1 << 20

// Saves what's still in the pipe, without waiting for more.
fn StageLog.finish(self) {
  Net.close(@its_end)  // We still have this if the stage never started.
  var rest = List<u8>(), is_open = true
  while is_open and rest.size <= max_pipe_bytes {
    match Net.read_some(@our_end, edit rest, 1 << 16) {
      :ok(0) => break
      :ok(_) => {}
      :closed | :broken => is_open = false
    }
  }

  if not rest.is_empty() {
    @file.add(rest) catch e { @warn(e.reason) }
  }

  if is_open {
    @hand_over() catch reason { @warn(reason) }
  }
}

// A process that a stage left behind still has the pipe, and would die of SIGPIPE if nothing read
// it. So a cat takes over, and ends when that process lets go.
fn StageLog.hand_over(self) {
  size = @file.size() catch e { fail e.reason }
  processes.leave_cat(@our_end, @file.handle(), size)
}

fn StageLog.warn(self, reason: system.FsError) {
  io.print_error("claimwatch: the log of stage {@stage} is incomplete: {reason}")
}
