// Runs that are cut short by the time limit or a signal.
import sim
import server/scenarios { CommandResult, read_file, run_command, start_command }
import ../main { files_in, journey_ending, not_released, released, with_stages }

const hung_report = """
  stage  in  cents  main  cents  reject  cents
  a       2    200     2    200       0      0  balanced
  b       2    200     1    100       0      0  UNFINISHED

  b was stopped with an output still open:
    unsettled: 1 claim had yet to come out in full

  """

test "at the time limit, a claim inside a stage that hangs isn't missing or altered"
    with scenarios {
  with_stages("copy", "hang", () => {
    expect run_command("run p in --out o --timeout 10s") == CommandResult {
      exit_code: 1,
      stdout: "{hung_report}\nHELD: no batch was released. See o/report.txt\n",
      stderr: "claimwatch: the time limit ran out\n",
    }

    expect read_file("o/batch.csv") is none
  })
}

test "a signal stops the stages, and the report is still saved" with scenarios {
  with_stages("copy", "hang", () => {
    process = start_command("run p in --out o")
    expect process.wait_for_exit(1h) is none
    process.signal(:term)
    expect process.wait_for_exit(1m) == 143
    expect read_file("o/report.txt") == hung_report and read_file("o/batch.csv") is none
  })
}

test "a run that's cut short while its stages are starting still reports" with scenarios {
  with_stages("copy", "hang", () => {
    expect run_command("run p in --out o --timeout 0s").exit_code == 1
    expect journey_ending() == not_released
  })
}

test "whenever a signal comes, a run that has begun ends with its report and a true record"
    with scenarios {
  set_time_limit(120s)
  with_stages("copy", "copy", () => {
    process = start_command("run p in --out o")
    operation = each(1..=250)
    (exit_code, signaled) = sim.pause_at_file_operation(
      operation,
      1m,
      () => process.wait_for_exit(1h),
      _ => {
        process.signal(:term)
        files_in("o")
      },
    )

    if operation == 250 { expect signaled is none }  // So no operation was left out.
    files_then = signaled else return
    is_released = read_file("o/batch.csv") is not none
    expect exit_code == if is_released { 0 } else { 143 }
    if not files_then.has("endings.json") { expect not is_released }
    if not files_in("o").is_empty() {
      expect read_file("o/report.txt") is not none
      expect journey_ending() == if is_released { released } else { not_released }
    }
  })
}
