// Folders that earlier versions left.
import server/scenarios { CommandResult, read_file, run_command }
import ../main {
  Stage, declaration, journey_ending, lasting_ending, not_known, not_released, payee, refused,
  released, repaid, with_files, with_pipeline, with_stages, writing,
}

// Gives the two-stage run in `o` an early version's endings.json. That has no checksums and no
// comment rule, and in the first version no `release` either.
fn make_endings_old(release: Str? = none) {
  ending = `{"ending":{"exited":0},"main_closed":true,"reject_closed":true}`
  recorded = if release is some(status) { ",\"release\":\"{status}\"" } else { "" }
  scenarios.write_file("o/endings.json", "\{\"stages\":[{ending},{ending}]{recorded}}")
}

test "an old folder whose run was held says so, whatever is put in it" with scenarios {
  with_stages("copy", each("overwrite", "fail", "hang"), () => {
    expect run_command("run p in --out o --timeout 10s").exit_code == 1
    make_endings_old()
    expect lasting_ending() == not_released
  })
}

test "an old folder whose run balanced only shows a release while it has that batch"
    with scenarios {
  with_stages("copy", "copy", () => {
    expect run_command("run p in --out o").exit_code == 0
    make_endings_old()
    expect journey_ending() == released
    scenarios.write_file("o/batch.csv", "B,,100\n")
    expect journey_ending() == not_known
    scenarios.remove_file("o/batch.csv")
    expect journey_ending() == not_known
  })
}

test "an old folder still gives a journey if its report is gone or has been written over"
    with scenarios {
  with_stages("copy", each("copy", "fail"), () => {
    _ = run_command("run p in --out o")
    make_endings_old()
    scenarios.write_file("o/report.txt", each("", "see\nthe\nticket\n"))
    expect lasting_ending() == not_known
    scenarios.remove_file("o/report.txt")
    expect lasting_ending() == not_known
  })
}

test "a folder from a version that released an overpayment keeps its ending" with scenarios {
  with_stages("copy", "copy", () => {
    expect run_command("run p in --out o").exit_code == 0
    stages = [Stage { run: "copy", may: ["split"] }, Stage { run: "copy", may: ["reject"] }]
    scenarios.write_file("o/pipeline.json", declaration(stages))
    scenarios.write_file("o/pipes/a.main.csv", "A,,100\nB,door,600\nB,deductible,-500\n")
    scenarios.write_file("o/pipes/b.reject.csv", "B,deductible,-500\n")
    for file in ["o/pipes/b.main.csv", "o/batch.csv"] {
      scenarios.write_file(file, "A,,100\nB,door,600\n")
    }

    make_endings_old(release: each(none, some("released")))
    expect run_command("journey o B").stdout.ends_with(
      "B,deductible,-500\n\n600 cents reached the batch, and -500 the rejects. {released}\n"
    )
  })
}

test "a folder from a version that allowed a longer stage name still gives a journey"
    with scenarios {
  with_stages("copy", "copy", () => {
    expect run_command("run p in --out o").exit_code == 0
    name = "n".repeat(220)
    scenarios.write_file("o/pipeline.json", declaration([
      Stage { run: "copy" },
      Stage { name, run: "copy" },
    ]))
    for pipe in ["main", "reject"] {
      scenarios.write_file("o/pipes/{name}.{pipe}.csv", read_file("o/pipes/b.{pipe}.csv") else "")
      scenarios.remove_file("o/pipes/b.{pipe}.csv")
    }

    make_endings_old()
    expect journey_ending() == released
  })
}

test "an old folder's copy that has lost its last newline still gives a journey" with scenarios {
  report = """
    stage  in  cents  main  cents  reject  cents
    a       2    300     2    300       0      0  balanced

    """
  files: [(Str, [u8])] = [
    ("o/pipeline.json", `{"stages": [{"name": "a", "run": "cat", "main_to": "batch"}]}`),
    (
      "o/endings.json",
      `{"stages":[{"ending":{"exited":0},"main_closed":true,"reject_closed":true}]}`,
    ),
    ("o/report.txt", report),
    ("o/pipes/input.csv", "C-1,,100\nC-2,,200\n"),
    ("o/pipes/a.main.csv", "C-1,,100\nC-2,,200"),
    ("o/pipes/a.reject.csv", ""),
  ]

  with_files(files, () => {
    expect run_command("journey o C-2") == CommandResult {
      stdout: """
        pipe    to     record
        input   a      C-2,,200
        a.main  batch  C-2,,200

        200 cents reached the batch, and 0 the rejects. {not_known}

        """,
    }
  })
}

test "an old folder's copy that has lost its last newline still gives its changes" with scenarios {
  stages = [Stage { run: "repay", may_change: ["payee"] }, Stage { run: "copy" }]
  with_pipeline(stages, watch: payee, () => {
    expect run_command("run p in --out o").exit_code == 0
    make_endings_old()
    file = "o/pipes/{each("input", "a.main")}.csv"
    scenarios.write_file(file, (read_file(file) else "").trim_suffix("\n"))
    expect run_command("changes o")
      == CommandResult { stdout: "a {repaid}\n1 allowed and 0 not allowed. {released}\n" }
  })
}

test "a run that watched nothing has no list of changes, however old its folder" with scenarios {
  stages = [Stage { run: "repay" }, Stage { run: "copy" }]
  with_pipeline(stages, watch: each(none, some(`{}`)), () => {
    expect run_command("run p in --out o").exit_code == 0
    expect run_command("changes o") == refused("o: its run watched no fields")
    make_endings_old()
    scenarios.write_file("o/pipes/input.csv", "A,,100\nB,,1")
    expect run_command("changes o") == refused("o: its run watched no fields")
  })
}

test "a run that took a claim's record for a comment keeps its journey and its changes"
    with scenarios {
  commenter = Stage { run: writing("A,,100,Ann\n"), may: ["comment"] }
  with_pipeline([commenter, Stage { run: "copy" }], watch: payee, () => {
    scenarios.write_file("in", "A,,100,Ann\n#7,,5,Bob\n")
    expect run_command("run p in --out o").exit_code == 1

    // Stage a wrote the record, and b was never sent it.
    scenarios.write_file("o/pipes/a.main.csv", "A,,100,Ann\n#7,,5,Eve\n")
    make_endings_old()
    expect run_command("changes o").stdout == "0 allowed and 0 not allowed. {not_released}\n"
    expect run_command("journey o #7").stdout == """
      pipe   to  record
      input  a   #7,,5,Bob

      a exited successfully:
        missing: #7 (5 cents) went in and never came out

      0 cents reached the batch, and 0 the rejects. The batch was NOT released.

      """
  })
}

test "a folder with checksums, from before a claim's record was spared, is read as it ran"
    with scenarios {
  source = `{"watch": {"payee": 4}, "stages": [{"name": "a", `
    + `"run": "echo '# v7'; sed 's/Ann/Bo/; s/Bob/Eve/'", `
    + `"may": ["comment"], "may_change": ["payee"], "main_to": "batch"}]}`
    + "\n"
  endings = `{"stages":[{"ending":{"exited":0},"main_closed":true,"reject_closed":true}],`
    + `"release":"not_released","checksums":{"pipes/input.csv":364133363,`
    + `"pipes/a.main.csv":2716877457,"pipes/a.reject.csv":0,"pipeline.json":3333170193}}`
  files: [(Str, [u8])] = [
    ("o/pipeline.json", source),
    ("o/endings.json", endings),
    ("o/pipes/input.csv", "C-1,,100,\"Lee, Ann\"\n#7,,5,Bob\n"),
    ("o/pipes/a.main.csv", "# v7\nC-1,,100,\"Lee, Bo\"\n#7,,5,Eve\n"),
    ("o/pipes/a.reject.csv", ""),
  ]

  with_files(files, () => {
    expect run_command("journey o #7") == CommandResult {
      stdout: """
        pipe   to  record
        input  a   #7,,5,Bob

        a exited successfully:
          missing: #7 (5 cents) went in and never came out

        0 cents reached the batch, and 0 the rejects. The batch was NOT released.

        """,
    }

    expect run_command("changes o") == CommandResult {
      stdout: """
        a changed payee of C-1 (100 cents) from "Lee, Ann" to "Lee, Bo"
        1 allowed and 0 not allowed. The batch was NOT released.

        """,
    }
  })
}
