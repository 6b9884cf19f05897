// Starts and stops processes. No other module may.
part leftovers

import exec
import net
import system
import tasks
import ./pipeline { Stage }
import ./traffic { Ending }

pub data CannotStart { stage: Text, reason: system.FsError }

// How long a stage that's stopped has to clean up, between SIGTERM and SIGKILL.
const grace = 3s

// Returns the child, and our ends of its input and of the pipe that it has as descriptor 3. A stage
// gets that pipe even if it may not reject, so that it's seen if it does.
pub fn start(stage: Stage, its_errors: net.Conn) -> (exec.Child, net.Conn, net.Conn) {
  (its_input, our_input) = new_pipe(stage)  // With `input: :pipe`, stopping it would close this.
  (our_rejects, its_rejects) = new_pipe(stage)
  options = exec.Start {
    input: :conn(its_input.id()),
    output: :pipe,
    error: :conn(its_errors.id()),
    extra_fds: [its_rejects.id()],
    // This stops all its processes with it, whichever group they're in. It also takes away the
    // terminal, so a command that asks for a password fails, and doesn't wait all night.
    group: :tree_until_exit,
    ends_group: :after(grace),
  }

  // Returning drops our copies of its ends, without which the pipes could never close.
  match exec.start(exec.any_program("sh", ["-c", "--", stage.command]), options) {
    :started(child) => (child, our_input, our_rejects)
    :not_runnable => fail CannotStart { stage: stage.name, reason: :invalid }
    :failed(reason) => fail CannotStart { stage: stage.name, reason }
  }
}

pub fn main_pipe_of(child: exec.Child) -> net.ConnId {
  Exec.stream(child, :output) else panic("the output is a pipe")
}

pub fn new_pipe(stage: Stage) -> (net.Conn, net.Conn) {
  match Exec.pipe() {
    :ok(reading, writing) => (reading, writing)
    :failed(reason) => fail CannotStart { stage: stage.name, reason }
  }
}

// Waits for the stage to end, or stops it if the task is canceled.
pub fn finish(child: exec.Child) -> Ending {
  if not tasks.is_canceled() and ending(exec.wait_for_end(child)) is some(ended) { return ended }

  had_ended = Exec.has_ended(child)
  last = ending(exec.stop(child, :term, grace))
  if had_ended and last is some(ended) { ended } else { :stopped }
}

fn ending(status: exec.StopResult) -> Ending? {
  match status {
    :exited(code) => Ending.exited(code)
    :killed(signal) => Ending.killed(signal)
    :gone | :timed_out => none
  }
}

// Starts a cat that copies `pipe` to `file`, from this position on, and that may outlive the run.
pub fn leave_cat(pipe: net.Conn, file: system.OpenFile, position: Size) {
  output = match Exec.from_file(file, position) {
    :ok(conn) => conn
    :failed(reason) => fail reason
  }

  options = exec.Start { input: :conn(pipe.id()), output: :conn(output.id()), group: :new_session }
  match exec.start_detached(exec.any_program("sh", ["-c", "--", "exec cat"]), options) {
    :started(_) => {}
    :not_runnable => fail system.FsError.invalid
    :failed(reason) => fail reason
  }
}
