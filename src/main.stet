// The command line, the messages and the exit codes.
import cli
import io
import system
import ./audit
import ./pipeline
import ./report
import ./runner
import ./traffic

// Follows claim numbers and amounts through a pipeline of commands, and releases the final batch
// only if everything balances.
type Command =
  | run(pipeline: cli.File, claims: cli.File)  // run the stages on a file of claims

Command is cli.Cli

table Exit | code: u8 {
  done     | 0
  held     | 1
  refused  | 2
  broken   | 3
}

data Failure { exit: Exit, message: Text }

const max_printed_problems = 20

fn read_given(file: cli.File) -> List<u8> {
  io.read(file.path()) catch e { fail Failure { exit: :refused, message: e.unquoted() } }
}

fn refusal(file: cli.File, message: Str) -> Failure {
  Failure { exit: :refused, message: "{file.text()}: {message}" }
}

fn run(pipeline_file: cli.File, claims_file: cli.File) -> Exit {
  declaration = read_given(pipeline_file)
  plan = pipeline.parse(declaration) catch e { fail refusal(pipeline_file, e.message) }
  var input = read_given(claims_file)
  traffic.end_last_line(edit input)
  traffic.check_input(input) catch e { fail refusal(claims_file, e.message) }

  seen = runner.run(plan, input) catch e {
    fail Failure { exit: :broken, message: "stage {e.stage} couldn't start: {e.reason}" }
  }

  result = audit.audit(plan, seen)
  io.write_stdout(report.text(plan, result.stages, max_printed_problems)) catch e {
    fail Failure { exit: :broken, message: e.unquoted() }
  }

  if result.cleared is none { :held } else { :done }
}

fn main() -> u8 {
  command = cli.read<Command>("claimwatch") catch e { return cli.report(e) }
  exit = match command {
    :run(pipeline_file, claims_file) => run(pipeline_file, claims_file) catch failure {
      return io.report(failure.exit.code, "claimwatch: {system.unquoted_line(failure.message)}")
    }
  }

  exit.code
}
