// What's refused before any stage starts.
import server/scenarios { CommandResult, read_file, run_command }
import ../main { Stage, files_in, payee, refused, with_pipeline, with_stages }

fn cut_short(line: Int) -> CommandResult {
  refused("in: line {line}: it has no newline at its end, so the file may be cut short")
}

test "a bad declaration or input is refused before any stage starts" with scenarios {
  with_stages("unknown", "unknown", () => {
    expect run_command("run p x --out o") == refused("x: no such file or folder")
    scenarios.write_file("x", "{read_file("p") else ""}\n")
    expect run_command("run p x --out o")
      == refused("x: line 1: a claim number has to be printable ASCII, with no spaces or quotes")
    scenarios.write_file("p", `{"stages": []}`)
    expect run_command("run p in --out o") == refused(`p: no stage's main pipe leads to "batch"`)
  })
}

test "an input that's cut inside an amount is refused before any stage starts" with scenarios {
  with_stages("copy", "copy", () => {
    scenarios.write_file("in", "C-1,,100\n\nC-2,,20")
    expect run_command("run p in --out o") == cut_short(3)
    expect files_in("o").is_empty()
  })
}

test "wherever an input is cut, it's released as it is or refused as cut short" with scenarios {
  with_stages("copy", "copy", () => {
    whole = "A,,100,\"Lee, Ann\"\r\n\r\n\n#B,,-250\n"
    kept = whole.first_bytes(each(0..=whole.size))
    scenarios.write_file("in", kept)
    result = run_command("run p in --out o")
    if kept.is_empty() or kept.ends_with("\n") {
      expect result.exit_code == 0 and read_file("o/pipes/input.csv") == kept
    } else {
      expect result == cut_short(kept.count("\n") + 1) and files_in("o").is_empty()
    }
  })
}

test "permission to change a field that isn't watched is refused before any stage starts"
    with scenarios {
  with_pipeline([Stage { run: "cat", may_change: ["payeee"] }], watch: payee, () => {
    expect run_command("run p in --out o")
      == refused(`p: stage "a": its may_change has "payeee", which isn't watched`)
    expect files_in("o").is_empty()
  })
}

test "a stage name that's too long is refused before any stage starts" with scenarios {
  name = "n".repeat(250)
  with_pipeline([Stage { run: "copy" }, Stage { name, run: "copy" }], () => {
    expect run_command("run p in --out o")
      == refused("p: stage \"{name}\": a name can't be longer than 200 characters")
    expect files_in("o").is_empty()
  })
}
