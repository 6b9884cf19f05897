// A journey comes from the run's folder, as long as that's complete and unchanged.
import server/scenarios { CommandResult, read_file, run_command, start_command }
import ../main {
  Stage, files_in, journey_ending, refused, released, with_pipeline, with_stages, writing,
}

fn changed(file: Str) -> CommandResult { refused("o: its {file} has changed since the run") }

type Damage = cut_at_line | cut_in_line | added_to | same_size

fn damaged(contents: Str, how: Damage) -> Text {
  match how {
    :cut_at_line =>
      contents.lines()[..min(1, contents.lines().size)].map(line => "{line}\n").join("")
    :cut_in_line => contents.first_bytes(max(contents.size - 2, 0))
    :added_to => "{contents}B,,100\n"
    :same_size => contents
      .replace("100", "900")
      .replace(`"run": "copy", "main_to": "b"`, `"run": "nope", "main_to": "b"`)
  }
}

test "a journey comes from the run's folder alone" with scenarios {
  with_stages("reverse", "copy", () => {
    expect run_command("run p in --out o").exit_code == 0
    for file in ["p", "in"] { scenarios.remove_file(file) }
    expect run_command("journey o B") == CommandResult {
      stdout: """
        pipe    to     record
        input   a      B,,100
        a.main  b      B,,100
        b.main  batch  B,,100

        100 cents reached the batch, and 0 the rejects. The batch was released.

        """,
    }

    expect run_command("journey o Z") == refused("o: claim Z wasn't in this run")
  })
}

test "a journey doesn't call a claim missing if its stage's output never closed" with scenarios {
  with_stages("copy", "hang", () => {
    expect run_command("run p in --out o --timeout 10s").exit_code == 1
    printed = run_command("journey o B").stdout
    expect printed.contains("unsettled") and not printed.contains("missing")
    expect printed.ends_with("The batch was NOT released.\n")
  })
}

test "there's no journey from a run that was killed, or a damaged folder" with scenarios {
  with_stages("copy", "hang", () => {
    process = start_command("run p in --out o")
    expect process.wait_for_exit(1m) is none
    process.signal(:kill)
    expect run_command("journey o A") == refused("o: no run has finished in this folder")

    scenarios.write_file("o/pipeline.json", read_file("p") else "")
    scenarios.write_file("o/endings.json", each("", `{"stages":[]}`))
    expect run_command("journey o A") == refused("o: its pipeline.json or endings.json is damaged")
  })
}

test "a journey doesn't call a paid claim missing because a pipe's copy was cut short"
    with scenarios {
  with_stages("copy", "copy", () => {
    expect run_command("run p in --out o").exit_code == 0
    scenarios.write_file("o/pipes/b.main.csv", "A,,100\n")
    expect run_command("journey o B") == changed("pipes/b.main.csv")
  })
}

test "a pipe's copy has changed even if only a comment has" with scenarios {
  commenter = Stage { run: writing("# v7\nA,,100\nB,,100\n"), may: ["comment"] }
  with_pipeline([commenter, Stage { run: "copy" }], () => {
    expect run_command("run p in --out o").exit_code == 0 and journey_ending() == released
    scenarios.write_file("o/pipes/a.main.csv", each("", "# v8\n") + "A,,100\nB,,100\n")
    expect run_command("journey o B") == changed("pipes/a.main.csv")
  })
}

test "whichever of a run's files is changed, a journey is as it was or is refused" with scenarios {
  with_stages("copy", each("copy", "overwrite"), () => {
    _ = run_command("run p in --out o")
    journey = run_command("journey o B")
    expect journey.exit_code == 0
    how = each(Damage.all)
    for file in files_in("o").keys().filter(name => name != "endings.json") {
      original = read_file("o/{file}") else panic("it was listed")
      contents = damaged(original, how)
      is_evidence = file.starts_with("pipes/") or file == "pipeline.json"
      scenarios.write_file("o/{file}", contents)
      expect run_command("journey o B")
        == if is_evidence and contents != original { changed(file) } else { journey }
      scenarios.write_file("o/{file}", original)
    }
  })
}
