// The command line, the messages and the exit codes.
import cli
import io
import sockets
import system
import tasks
import ./audit { Audit }
import ./change_list
import ./journey
import ./limits { Limits, Positive }
import ./lines { Lines, ends_at_line_end }
import ./past_runs { PastRun }
import ./pipeline { Pipeline }
import ./report
import ./run_folder { RunFolder }
import ./runner
import ./traffic { Traffic }

// Follows claim numbers and amounts through a pipeline of commands, and releases the final batch
// only if everything balances.
type Command =
  | run(pipeline: cli.File, claims: cli.File, RunOptions)  // run the stages on a file of claims
  | journey(folder: cli.File, number: Text)  // print one claim's way through a run
  | changes(folder: cli.File)  // list the watched values that a run's stages changed

data RunOptions {
  out: cli.File,  // a new or empty folder, for the batch and the record of the run
  timeout: Duration?,  // stop the stages and hold the batch after this long, such as 90m
  max_lines: Positive = 5_000_000,  // the most lines that each of a stage's pipes may carry
  max_bytes: Positive = 500_000_000,  // the most bytes that each of a stage's pipes may carry
}

Command is cli.Cli
RunOptions is cli.Cli { out as "--out FOLDER" }

table Exit | code: u8 {
  done     | 0
  held     | 1
  refused  | 2
  broken   | 3
}

data Failure { exit: Exit, message: Text }

const max_printed_problems = 20

// A release is recorded only once it has happened, and nothing else is recorded after it.
claim before run_folder.save_endings(_, _, _, status) {
  (status is :released) == run_folder.release returned _
}

fn read_given(file: cli.File) -> List<u8> {
  io.read(file.path()) catch e { fail Failure { exit: :refused, message: e.unquoted() } }
}

fn refusal(file: cli.File, message: Str) -> Failure {
  Failure { exit: :refused, message: "{file.text()}: {message}" }
}

fn breakdown(e: io.Error) -> Failure { Failure { exit: :broken, message: e.unquoted() } }

fn run(pipeline_file: cli.File, claims_file: cli.File, options: RunOptions) -> Exit {
  // The stages start on the input file's very bytes, and only if those don't end inside a line.
  claim before run_stages(_, given, _, _, _) {
    read_given(claims_file) returned given and ends_at_line_end(given)
  }

  // What's audited is what the stages did, and what's released is what that audit cleared.
  claim before audit.audit(plan, seen) {
    any run_stages(ran, _, _, _, _) returned traffic_seen { ran == plan and traffic_seen == seen }
  }

  claim before runner.run(_, _, _, given) {
    given.lines == options.max_lines and given.bytes == options.max_bytes
  }

  claim before run_folder.release(_, _, _, cleared) {
    last audit.audit returned outcome and outcome.cleared == cleared
  }

  // It says that it's done exactly when it has released, and holds only what wasn't cleared,
  // unless a signal came.
  claim (succeeds and result is :done) == run_folder.release returned _
  claim if succeeds and result is not :done {
    (last audit.audit returned outcome and outcome.cleared is none)
      or last has_had_signal returned true
  }

  declaration = read_given(pipeline_file)
  plan = pipeline.parse(declaration) catch e { fail refusal(pipeline_file, e.message) }
  plan.check_name_sizes() catch e { fail refusal(pipeline_file, e.message) }
  input = read_given(claims_file)
  traffic.check_input(input) catch e { fail refusal(claims_file, e.message) }

  reserved = run_folder.reserve(options.out.path()) catch e {
    fail if e.reason is :not_folder {
      refusal(options.out, "it isn't a folder")
    } else {
      breakdown(e)
    }
  }

  folder = take reserved
    else fail refusal(options.out, "it isn't empty, and each run needs its own folder")

  // A signal stops the stages and holds the batch. What they did until then is still reported,
  // however long the audit takes.
  ((outcome, is_released), signal) = sockets.until_signal([:int, :term, :hup], forever, () => {
    limits = Limits { lines: options.max_lines, bytes: options.max_bytes }
    seen = run_stages(plan, input, folder, limits, options.timeout else forever)
    audited = audit.audit(plan, seen)
    has_released = save_and_release(folder, plan, seen, audited) catch io.Error(e) {
      fail breakdown(e)
    }

    (audited, has_released)
  })

  announce(folder.path, plan, outcome, is_released)
  if is_released { return :done }

  // Shells expect a program to end by the signal that it received.
  if signal is some(received) { Signals.exit_with_signal(received) }
  :held
}

fn run_stages(
  plan: Pipeline,
  input: Lines,
  folder: RunFolder,
  limits: Limits,
  time_limit: Duration,
) -> Traffic {
  claim if succeeds {
    result.input == input and result.runs.size == plan.stages.size
  }

  claim if succeeds {
    any runner.run(ran, _, _, _) returned seen { ran == plan and seen == result }
  }

  tasks.cancel_when(
    () => runner.run(plan, input, folder, limits),
    () => {
      if tasks.sleep(time_limit) is :woke { Log.line("claimwatch: the time limit ran out") }
    },
  ) catch e {
    fail Failure { exit: :broken, message: "stage {e.stage} couldn't start: {e.reason}" }
  }
}

// Returns whether the batch was released. A signal holds it, but interrupts neither the saving nor
// a release that has begun.
fn save_and_release(folder: RunFolder, plan: Pipeline, seen: Traffic, outcome: Audit) -> Bool {
  claim before run_folder.save_evidence(_, _, _, _) { run_folder.lock returned some(_) }
  claim before run_folder.release(_, _, _, _) {
    run_folder.save_evidence returned _ and last has_had_signal returned false
  }

  claim before run_folder.confirm_release(_, _, _) { run_folder.release returned _ }
  claim if outcome.cleared is none { run_folder.release never called }

  _lock = tasks.uncanceled(forever, () => run_folder.lock(folder)) else fail Failure {
    exit: :broken,
    message: "{folder.path.text()} was moved, removed or emptied, so this run saved nothing",
  }

  full_report = report.text(plan, outcome, system.no_limit)
  tasks.uncanceled(forever, () => run_folder.save_evidence(folder, plan, seen, full_report))
  cleared = outcome.cleared else return false
  if has_had_signal() { return false }
  tasks.uncanceled(forever, () => {
    run_folder.release(folder, plan, seen, cleared)

    // The batch is out by now, and a run that seemed to have failed might be run again.
    run_folder.confirm_release(folder, plan, seen) catch e {
      io.print_error(
        "claimwatch: the batch is released, but that couldn't be recorded: {e.unquoted()}"
      )
    }
  })

  true
}

// Only a signal cancels main's task once the stages have ended.
fn has_had_signal() -> Bool { tasks.is_canceled() }

// A report that can't be printed doesn't change the exit code, which says whether there's a batch.
fn announce(folder: Path, plan: Pipeline, outcome: Audit, is_released: Bool) {
  verdict = if is_released {
    "Everything balances. Released {folder.text()}/{run_folder.batch_file}"
  } else if outcome.cleared is none {
    "HELD: no batch was released. See {folder.text()}/{run_folder.report_file}"
  } else {
    "HELD: no batch was released. Everything balances, but a signal stopped the run."
  }

  io.write_stdout("{report.text(plan, outcome, max_printed_problems)}\n{verdict}\n") catch e {
    io.print_error("claimwatch: the report is saved, but couldn't be printed: {e.unquoted()}")
  }
}

fn load_run(folder: cli.File, select: fn(take Lines) -> Lines) -> PastRun {
  past_runs.load(folder.path(), select) catch e {
    fail match e {
      past_runs.Unreadable(why) => refusal(folder, why.message())
      io.Error(error) => breakdown(error)
    }
  }
}

fn print_journey(folder: cli.File, number: Str) -> Exit {
  past = load_run(folder, tape => journey.lines_about(number, tape))
  text = journey.text(past.plan, past.seen, past.release)
    else fail refusal(folder, "claim {number} wasn't in this run")
  io.write_stdout(text) catch e { fail breakdown(e) }
  :done
}

fn print_changes(folder: cli.File) -> Exit {
  past = load_run(folder, tape => tape)
  if past.plan.watched.is_empty() { fail refusal(folder, "its run watched no fields") }
  io.write_stdout(change_list.text(past.plan, past.seen, past.release)) catch e {
    fail breakdown(e)
  }

  :done
}

fn main() -> u8 {
  command = cli.read<Command>("claimwatch") catch e { return cli.report(e) }
  exit = perform(command) catch failure {
    return io.report(failure.exit.code, "claimwatch: {system.unquoted_line(failure.message)}")
  }

  exit.code
}

fn perform(command: Command) -> Exit {
  match command {
    :run(pipeline_file, claims_file, options) => run(pipeline_file, claims_file, options)
    :journey(folder, number) => print_journey(folder, number)
    :changes(folder) => print_changes(folder)
  }
}
