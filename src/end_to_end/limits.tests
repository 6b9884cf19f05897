// The limits on what a pipe may carry.
import server/scenarios { read_file, run_command }
import ../main {
  Stage, files_in, has_no_journeys, journey_ending, not_released, with_pipeline, with_stages,
  writing,
}

// The whole lines that fit, and the option whose limit is passed first, if either is.
fn fitting_lines(written: Str, max_lines: Int, max_bytes: Int) -> (Text, Text?) {
  var kept = ""
  for at, line in written.split_inclusive('\n').list() {
    if at + 1 > max_lines { return (kept, "--max-lines {max_lines}") }
    if kept.size + line.size > max_bytes { return (kept, "--max-bytes {max_bytes}") }
    kept.add(line)
  }

  (kept, none)
}

test "wherever the limits fall, a run is released if its pipe fits, and is cut at a line if not"
    with scenarios {
  set_time_limit(120s)
  written = "A,,100\n\r\n\nB,,100{each("", "\n", "\n\n")}"
  with_pipeline([Stage { run: writing(written, each(1, 5, 99)) }], () => {
    max_lines = each(1..=5)
    max_bytes = each(1..=19)
    result = run_command("run p in --out o --max-lines {max_lines} --max-bytes {max_bytes}")

    (kept, passed) = fitting_lines(written, max_lines, max_bytes)
    expect result.exit_code == (if passed is none { 0 } else { 1 }) and result.stderr == ""
    if passed is some(limit) {
      first_problem = "still open:\n  over the limit: its main pipe went past {limit}\n"
      saved = read_file("o/report.txt") else ""
      expect saved.contains(first_problem) and result.stdout.starts_with(saved)
      expect read_file("o/pipes/a.main.csv") == kept and read_file("o/batch.csv") is none
      journey = run_command("journey o B").stdout
      expect journey.ends_with("{not_released}\n") and not journey.contains("limit")
      expect not saved.contains("missing") and not journey.contains("missing")
    } else {
      expect read_file("o/batch.csv") == if kept.ends_with("\n") { kept } else { "{kept}\n" }
    }
  })
}

test "comments count against both limits" with scenarios {
  written = "# v7\nA,,100\nB,,100\n# end"
  commenter = Stage { run: writing(written, each(1, 99)), may: ["comment"] }
  with_pipeline([commenter, Stage { run: "copy" }], () => {
    (max_lines, max_bytes) = each((4, 24), (3, 24), (4, 23), (4, 18), (4, 4))
    result = run_command("run p in --out o --max-lines {max_lines} --max-bytes {max_bytes}")
    (kept, passed) = fitting_lines(written, max_lines, max_bytes)
    expect result.exit_code == (if passed is none { 0 } else { 1 })
    expect not result.stdout.contains("unreadable")
    if passed is some(limit) {
      expect result.stdout.contains("its main pipe went past {limit}\n")
      expect read_file("o/pipes/a.main.csv") == kept
    }
  })
}

test "whatever fails, a run whose pipe goes over a limit isn't released" with scenarios {
  with_stages("copy", "copy", () => {
    limit = each("--max-lines 1", "--max-bytes 13")
    result = simulate(() => run_command("run p in --out o {limit}"))
    expect result.exit_code != 0 and read_file("o/batch.csv") is none
    scenarios.power_loss()
    expect has_no_journeys() or journey_ending() == not_released
  })
}

test "a limit that isn't a positive whole number is refused" with scenarios {
  with_stages("unknown", "unknown", () => {
    option = each("--max-lines", "--max-bytes")
    result =
      run_command("run p in --out o {option}={each("0", "-1", "1.5", "1e3", "5M", "0x10", "")}")
    expect result.exit_code == 2 and result.stderr.contains(option) and files_in("o").is_empty()
  })
}

test "the largest limits are accepted" with scenarios {
  with_stages("copy", "copy", () => {
    most = Int.max_value()
    expect run_command("run p in --out o --max-lines {most} --max-bytes {most}").exit_code == 0
  })
}
