// The list of a run's changes to watched fields.
import server/scenarios { CommandResult, check_concurrent, read_file, run_command }
import ../main { Stage, not_released, payee, released, repaid, with_pipeline }

test "a released run's changes come from its folder alone" with scenarios {
  stages = [Stage { run: "repay", may_change: ["payee"] }, Stage { run: "reverse" }]
  with_pipeline(stages, watch: payee, () => {
    expect run_command("run p in --out o").exit_code == 0
    for file in ["p", "in", "o/batch.csv"] { scenarios.remove_file(file) }
    expect run_command("changes o")
      == CommandResult { stdout: "a {repaid}\n1 allowed and 0 not allowed. {released}\n" }
  })
}

test "a held run's changes are listed with exit code 0" with scenarios {
  stages = [Stage { run: "reverse", may_change: ["payee"] }, Stage { run: "repay" }]
  with_pipeline(stages, watch: payee, () => {
    expect run_command("run p in --out o").exit_code == 1 and read_file("o/batch.csv") is none
    expect run_command("changes o") == CommandResult {
      stdout: "b {repaid} (not allowed)\n0 allowed and 1 not allowed. {not_released}\n",
    }
  })
}

test "the list of changes refuses and fails on a folder as a journey does" with scenarios {
  stages = [Stage { run: "repay", may_change: ["payee"] }, Stage { run: "copy" }]
  with_pipeline(stages, watch: payee, () => {
    expect run_command("run p in --out o").exit_code == 0
    for folder in ["nowhere", "in", "o/pipes"] {
      result = run_command("changes {folder}")
      expect result.exit_code == 2 and result == run_command("journey {folder} B")
    }

    file = each("endings.json", "pipeline.json", "pipes/input.csv", "pipes/b.reject.csv")
    is_removed = each(false, true)
    if is_removed {
      scenarios.remove_file("o/{file}")
    } else {
      scenarios.write_file("o/{file}", "x")
    }

    result = run_command("changes o")
    expect result == run_command("journey o B")
    expect result.exit_code == if is_removed and file != "endings.json" { 3 } else { 2 }
  })
}

test "a list of changes that's asked for during a run doesn't deny a release that's under way"
    with scenarios {
  stages = [Stage { run: "repay", may_change: ["payee"] }, Stage { run: "copy" }]
  with_pipeline(stages, watch: payee, () => check_concurrent("run p in --out o", "changes o"))
}
