// What a run prints, and when it releases a batch.
import server/scenarios { CommandResult, read_file, run_command, start_command }
import ../main { refused, with_stages }

test "a run that only reorders its claims is released" with scenarios {
  with_stages("reverse", "copy", () => {
    expect run_command("run p in --out o") == CommandResult {
      stdout: """
        stage  in  cents  main  cents  reject  cents
        a       2    200     2    200       0      0  balanced
        b       2    200     2    200       0      0  balanced

        Everything balances. Released o/batch.csv

        """,
    }

    expect read_file("o/batch.csv") == "B,,100\nA,,100\n" and read_file("o/rejects.csv") == ""
    expect read_file("o/pipes/input.csv") == "A,,100\nB,,100\n"
  })
}

test "a stage that exits successfully is named if it loses one claim and doubles another"
    with scenarios {
  with_stages("overwrite", "reverse", () => {
    expect run_command("run p in --out o") == CommandResult {
      exit_code: 1,
      stdout: """
        stage  in  cents  main  cents  reject  cents
        a       2    200     2    200       0      0  UNBALANCED
        b       2    200     2    200       0      0  balanced

        a exited successfully:
          doubled: an extra A (100 cents) came out
          missing: B (100 cents) went in and never came out

        HELD: no batch was released. See o/report.txt

        """,
    }

    expect read_file("o/batch.csv") is none and read_file("o/rejects.csv") is none
    expect read_file("o/pipes/a.main.csv") == "A,,100\nA,,100\n"
    expect (read_file("o/report.txt") else "").contains("missing: B")
  })
}

test "a stage that fails is named" with scenarios {
  with_stages("copy", "fail", () => {
    result = run_command("run p in --out o")
    expect result.exit_code == 1 and result.stdout.contains("\nb exited with code 4.\n")
    expect read_file("o/batch.csv") is none
  })
}

test "whatever fails, a batch is whole and has its evidence, or isn't there" with scenarios {
  second = each("copy", "overwrite")
  with_stages("reverse", second, () => {
    result = simulate(() => run_command("run p in --out o"))
    scenarios.power_loss()

    // Nor does a journey ever come from half of the evidence.
    journey = run_command("journey o B")
    expect journey.exit_code == 0 or journey == refused("o: no run has finished in this folder")
    if result.exit_code == 0 or read_file("o/batch.csv") is not none {
      expect second == "copy" and read_file("o/batch.csv") == "B,,100\nA,,100\n"
      expect read_file("o/rejects.csv") == "" and read_file("o/report.txt") is not none
      expect read_file("o/pipes/b.main.csv") == "B,,100\nA,,100\n"
    }
  })
}

test "the exit code says that the batch is released, even if nobody reads the report"
    with scenarios {
  with_stages("copy", "copy", () => {
    process = start_command("run p in --out o")
    process.close_output()
    expect process.wait_for_exit(1m) == 0 and read_file("o/batch.csv") is not none
  })
}

test "the exit code says that the batch is released, even if that can't be recorded"
    with scenarios {
  with_stages("copy", "copy", () => {
    // A first run counts the changes to the disk, so that the second can fail at its last.
    expect run_command("run p in --out first").exit_code == 0
    scenarios.main_host().edit_disk(disk => { disk.failing_changes = [disk.changes_tried - 1] })
    result = run_command("run p in --out o")
    expect result.exit_code == 0 and read_file("o/batch.csv") is not none
    expect result.stderr.starts_with("claimwatch: the batch is released, but that couldn't be")
  })
}
