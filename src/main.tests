// These tests run the real main on a simulated machine. A simulated stage can't write to its reject
// pipe, so the scripts in test/ cover that with real processes.
import io
import json
import sim
import tasks
import server/scenarios { CommandResult, check_concurrent, read_file, run_command, start_command }

// Stands in for `sh -c -- COMMAND`.
fn shell(_program: Str) -> u8 {
  play("{Env.args()[2]}") catch _ { 5 }  // The simulation can fail its reads and writes too.
}

// Writes `text` in pieces of this size, which are read one at a time.
fn dribble(text: Str, piece_size: Int) -> u8 {
  for piece in text.bytes.chunks(piece_size) {
    io.write_stdout(piece)
    _ = tasks.sleep(1s)
  }

  0
}

fn play(command: Str) -> u8 {
  if command.strip_prefix("dribble ") is some(arguments) {
    (size, text) = arguments.cut(' ')
    return dribble(text else "", size.to_int() else panic("no size"))
  }

  if command == "exact" { return dribble(io.read_stdin().utf8_lossy(), 99) }

  var lines = io.read_stdin().utf8_lossy().lines().map(line => "{line}\n")
  match command {
    "copy" | "fail" => {}
    "slow" => { _ = tasks.sleep(1h) }
    "reverse" => lines.reverse()
    "repay" => lines = lines.map(line => line.replace("B,,100", "B,,100,Bob"))
    "stamp" => lines = lines.map(line => line.replace("\n", ",ok\n"))
    "overwrite" => if lines.size > 1 { lines[1] = lines[0] }
    "hang" => {
      io.write_stdout("A,,100\nB,,1")
      _ = tasks.sleep(24h)
    }
    else => panic("no such command")
  }

  io.write_stdout(lines.join(""))
  if command == "fail" { 4 } else { 0 }
}

// The command of a stage that writes `text` in pieces of this size, whatever it's sent.
fn writing(text: Str, piece_size: Int = 99) -> Text { "dribble {piece_size} {text}" }

// A stage with no name of its own is called a if it's the first, and b if it's the second.
data Stage { name: Text? = none, run: Text, may: List<Text> = [], may_change: List<Text> = [] }

// A declaration's `watch`, for the payee alone.
const payee = `{"payee": 4}`

// Declares these stages in a row, with the last one's main pipe leading to the batch.
fn declaration(stages: [Stage], watch: Str? = none) -> Text {
  names = List.filled_by(stages.size, at => json.quote(stages[at].name else ["a", "b"][at]))
  declared = List.filled_by(stages.size, at => {
    stage = stages[at]
    var fields = "\"name\": {names[at]}, \"run\": {json.quote(stage.run)}"
    if not stage.may.is_empty() { fields.add(", \"may\": {json_list(stage.may)}") }
    if not stage.may_change.is_empty() {
      fields.add(", \"may_change\": {json_list(stage.may_change)}")
    }

    main_to = names.get(at + 1) else `"batch"`
    "\{{fields}, \"main_to\": {main_to}}"
  })

  watching = if watch is some(watched) { "\"watch\": {watched}, " } else { "" }
  "\{{watching}\"stages\": [{declared.join(",")}]}"
}

fn json_list(words: [Text]) -> Text { "[{words.map(word => json.quote(word)).join(", ")}]" }

// A scene whose disk has only these files.
fn with_files(files: [(Str, [u8])], scene: fn()) {
  scenarios.run(main, autostart: false, files: files, other_programs: shell, scene)
}

// A scene in which `p` has this declaration, and `in` has two claims.
fn with_pipeline(stages: [Stage], watch: Str? = none, scene: fn()) {
  source = declaration(stages, watch)
  with_files([("p", source), ("in", "A,,100\nB,,100\n")], scene)
}

// The same, for two stages with these commands and no permissions.
fn with_stages(first: Str, second: Str, scene: fn()) {
  with_pipeline([Stage { run: first }, Stage { run: second }], scene)
}

test "a run that only reorders its claims is released" with scenarios {
  with_stages("reverse", "copy", () => {
    expect run_command("run p in --out o") == CommandResult {
      stdout: """
        stage  in  cents  main  cents  reject  cents
        a       2    200     2    200       0      0  balanced
        b       2    200     2    200       0      0  balanced

        Everything balances. Released o/batch.csv

        """,
    }

    expect read_file("o/batch.csv") == "B,,100\nA,,100\n" and read_file("o/rejects.csv") == ""
    expect read_file("o/pipes/input.csv") == "A,,100\nB,,100\n"
  })
}

test "a stage that exits successfully is named if it loses one claim and doubles another"
    with scenarios {
  with_stages("overwrite", "reverse", () => {
    expect run_command("run p in --out o") == CommandResult {
      exit_code: 1,
      stdout: """
        stage  in  cents  main  cents  reject  cents
        a       2    200     2    200       0      0  UNBALANCED
        b       2    200     2    200       0      0  balanced

        a exited successfully:
          doubled: an extra A (100 cents) came out
          missing: B (100 cents) went in and never came out

        HELD: no batch was released. See o/report.txt

        """,
    }

    expect read_file("o/batch.csv") is none and read_file("o/rejects.csv") is none
    expect read_file("o/pipes/a.main.csv") == "A,,100\nA,,100\n"
    expect (read_file("o/report.txt") else "").contains("missing: B")
  })
}

test "a stage that fails is named" with scenarios {
  with_stages("copy", "fail", () => {
    result = run_command("run p in --out o")
    expect result.exit_code == 1 and result.stdout.contains("\nb exited with code 4.\n")
    expect read_file("o/batch.csv") is none
  })
}

fn refused(message: Str) -> CommandResult {
  CommandResult { exit_code: 2, stderr: "claimwatch: {message}\n" }
}

test "a bad declaration or input is refused before any stage starts" with scenarios {
  with_stages("unknown", "unknown", () => {
    expect run_command("run p x --out o") == refused("x: no such file or folder")
    scenarios.write_file("x", "{read_file("p") else ""}\n")
    expect run_command("run p x --out o")
      == refused("x: line 1: a claim number has to be printable ASCII, with no spaces or quotes")
    scenarios.write_file("p", `{"stages": []}`)
    expect run_command("run p in --out o") == refused(`p: no stage's main pipe leads to "batch"`)
  })
}

fn cut_short(line: Int) -> CommandResult {
  refused("in: line {line}: it has no newline at its end, so the file may be cut short")
}

test "an input that's cut inside an amount is refused before any stage starts" with scenarios {
  with_stages("copy", "copy", () => {
    scenarios.write_file("in", "C-1,,100\n\nC-2,,20")
    expect run_command("run p in --out o") == cut_short(3)
    expect files_in("o").is_empty()
  })
}

test "wherever an input is cut, it's released as it is or refused as cut short" with scenarios {
  with_stages("copy", "copy", () => {
    whole = "A,,100,\"Lee, Ann\"\r\n\r\n\n#B,,-250\n"
    kept = whole.first_bytes(each(0..=whole.size))
    scenarios.write_file("in", kept)
    result = run_command("run p in --out o")
    if kept.is_empty() or kept.ends_with("\n") {
      expect result.exit_code == 0 and read_file("o/pipes/input.csv") == kept
    } else {
      expect result == cut_short(kept.count("\n") + 1) and files_in("o").is_empty()
    }
  })
}

test "permission to change a field that isn't watched is refused before any stage starts"
    with scenarios {
  with_pipeline([Stage { run: "cat", may_change: ["payeee"] }], watch: payee, () => {
    expect run_command("run p in --out o")
      == refused(`p: stage "a": its may_change has "payeee", which isn't watched`)
    expect files_in("o").is_empty()
  })
}

test "a stage name that's too long is refused before any stage starts" with scenarios {
  name = "n".repeat(250)
  with_pipeline([Stage { run: "copy" }, Stage { name, run: "copy" }], () => {
    expect run_command("run p in --out o")
      == refused("p: stage \"{name}\": a name can't be longer than 200 characters")
    expect files_in("o").is_empty()
  })
}

test "a folder isn't used twice, so an old batch can't pass for a new one" with scenarios {
  with_stages("copy", "copy", () => {
    expect run_command("run p in --out o").exit_code == 0
    scenarios.write_file("in", "C,,5\n")
    expect run_command("run p in --out o")
      == refused("o: it isn't empty, and each run needs its own folder")
    expect read_file("o/batch.csv") == "A,,100\nB,,100\n"
  })
}

test "a file is refused as a run's folder" with scenarios {
  with_stages("unknown", "unknown", () => {
    scenarios.write_file("o", "a file\n")
    expect run_command("run p in --out o") == refused("o: it isn't a folder")
    expect run_command("journey o B") == refused("o: it isn't a folder")
    expect read_file("o") == "a file\n"
  })
}

test "of two runs that want the same folder at once, one gets it" with scenarios {
  with_stages("copy", "copy", () => {
    scenarios.write_file("other", "C,,5\n")
    check_concurrent("run p in --out o", "run p other --out o")
  })
}

// What an operator may do to the folder `o`, to use its name again.
type Clearing = removed | moved | emptied

fn clear_away(how: Clearing) {
  scenarios.main_host().run_function(() => match how {
    :removed => io.remove_tree("o")
    :moved => io.rename("o", "old")
    :emptied => for name in io.list_names("o") { io.remove_tree("o/{name}") }
  })
}

fn files_in(folder: Str) -> Map<Text, List<u8>> {
  files = scenarios.main_host().edit_disk(disk => copy disk.files)
  Map.of_pairs(files.filter_map((path, bytes) => {
    (copy try path.strip_prefix("{folder}/"), bytes)
  }))
}

test "a run that's given up on doesn't write over the one that took its place" with scenarios {
  with_stages("copy", "slow", () => {
    stuck = start_command("run p in --out o --timeout {each("30m", "2h")}")
    expect stuck.wait_for_exit(1m) is none
    clear_away(each(Clearing.all))
    second = each("copy", "overwrite")
    scenarios.write_file("p", declaration([Stage { run: "copy" }, Stage { run: second }]))
    expect run_command("run p in --out o").exit_code == if second == "copy" { 0 } else { 1 }

    files = files_in("o")
    exit_code = stuck.wait_for_exit(2h)
    expect journey_ending() == if second == "copy" { released } else { not_released }
    expect files_in("o") == files and exit_code == 3
  })
}

test "whenever another run's folder takes the place of its own, a run leaves that one alone"
    with scenarios {
  set_time_limit(120s)
  with_stages("copy", "copy", () => {
    scenarios.write_file("other", "C,,5\n")
    expect run_command("run p other --out theirs").exit_code == 0
    files = files_in("theirs")
    operation = each(1..=250)
    (result, swap) = sim.pause_at_file_operation(
      operation,
      1m,
      () => run_command("run p in --out o"),
      _ => scenarios.main_host().run_function(() => {
        if io.exists("o") { io.rename("o", "old") }
        io.rename("theirs", "o")
      }),
    )

    if operation == 250 { expect swap is none }  // So no operation was left out.
    if swap is not none {
      expect files_in("o") == files
      expect (result.exit_code == 0) == (read_file("old/batch.csv") is not none)
    }
  })
}

test "whatever fails, a batch is whole and has its evidence, or isn't there" with scenarios {
  second = each("copy", "overwrite")
  with_stages("reverse", second, () => {
    result = simulate(() => run_command("run p in --out o"))
    scenarios.power_loss()

    // Nor does a journey ever come from half of the evidence.
    journey = run_command("journey o B")
    expect journey.exit_code == 0 or journey == refused("o: no run has finished in this folder")
    if result.exit_code == 0 or read_file("o/batch.csv") is not none {
      expect second == "copy" and read_file("o/batch.csv") == "B,,100\nA,,100\n"
      expect read_file("o/rejects.csv") == "" and read_file("o/report.txt") is not none
      expect read_file("o/pipes/b.main.csv") == "B,,100\nA,,100\n"
    }
  })
}

test "the exit code says that the batch is released, even if nobody reads the report"
    with scenarios {
  with_stages("copy", "copy", () => {
    process = start_command("run p in --out o")
    process.close_output()
    expect process.wait_for_exit(1m) == 0 and read_file("o/batch.csv") is not none
  })
}

const hung_report = """
  stage  in  cents  main  cents  reject  cents
  a       2    200     2    200       0      0  balanced
  b       2    200     1    100       0      0  UNFINISHED

  b was stopped with an output still open:
    unsettled: 1 claim had yet to come out in full

  """

test "at the time limit, a claim inside a stage that hangs isn't missing or altered"
    with scenarios {
  with_stages("copy", "hang", () => {
    expect run_command("run p in --out o --timeout 10s") == CommandResult {
      exit_code: 1,
      stdout: "{hung_report}\nHELD: no batch was released. See o/report.txt\n",
      stderr: "claimwatch: the time limit ran out\n",
    }

    expect read_file("o/batch.csv") is none
  })
}

test "a signal stops the stages, and the report is still saved" with scenarios {
  with_stages("copy", "hang", () => {
    process = start_command("run p in --out o")
    expect process.wait_for_exit(1h) is none
    process.signal(:term)
    expect process.wait_for_exit(1m) == 143
    expect read_file("o/report.txt") == hung_report and read_file("o/batch.csv") is none
  })
}

test "a run that's cut short while its stages are starting still reports" with scenarios {
  with_stages("copy", "hang", () => {
    expect run_command("run p in --out o --timeout 0s").exit_code == 1
    expect journey_ending() == not_released
  })
}

test "whenever a signal comes, a run that has begun ends with its report and a true record"
    with scenarios {
  set_time_limit(120s)
  with_stages("copy", "copy", () => {
    process = start_command("run p in --out o")
    operation = each(1..=250)
    (exit_code, signaled) = sim.pause_at_file_operation(
      operation,
      1m,
      () => process.wait_for_exit(1h),
      _ => {
        process.signal(:term)
        files_in("o")
      },
    )

    if operation == 250 { expect signaled is none }  // So no operation was left out.
    files_then = signaled else return
    is_released = read_file("o/batch.csv") is not none
    expect exit_code == if is_released { 0 } else { 143 }
    if not files_then.has("endings.json") { expect not is_released }
    if not files_in("o").is_empty() {
      expect read_file("o/report.txt") is not none
      expect journey_ending() == if is_released { released } else { not_released }
    }
  })
}

// The whole lines that fit, and the option whose limit is passed first, if either is.
fn fitting_lines(written: Str, max_lines: Int, max_bytes: Int) -> (Text, Text?) {
  var kept = ""
  for at, line in written.split_inclusive('\n').list() {
    if at + 1 > max_lines { return (kept, "--max-lines {max_lines}") }
    if kept.size + line.size > max_bytes { return (kept, "--max-bytes {max_bytes}") }
    kept.add(line)
  }

  (kept, none)
}

test "wherever the limits fall, a run is released if its pipe fits, and is cut at a line if not"
    with scenarios {
  set_time_limit(120s)
  written = "A,,100\n\r\n\nB,,100{each("", "\n", "\n\n")}"
  with_pipeline([Stage { run: writing(written, each(1, 5, 99)) }], () => {
    max_lines = each(1..=5)
    max_bytes = each(1..=19)
    result = run_command("run p in --out o --max-lines {max_lines} --max-bytes {max_bytes}")

    (kept, passed) = fitting_lines(written, max_lines, max_bytes)
    expect result.exit_code == (if passed is none { 0 } else { 1 }) and result.stderr == ""
    if passed is some(limit) {
      first_problem = "still open:\n  over the limit: its main pipe went past {limit}\n"
      saved = read_file("o/report.txt") else ""
      expect saved.contains(first_problem) and result.stdout.starts_with(saved)
      expect read_file("o/pipes/a.main.csv") == kept and read_file("o/batch.csv") is none
      journey = run_command("journey o B").stdout
      expect journey.ends_with("{not_released}\n") and not journey.contains("limit")
      expect not saved.contains("missing") and not journey.contains("missing")
    } else {
      expect read_file("o/batch.csv") == if kept.ends_with("\n") { kept } else { "{kept}\n" }
    }
  })
}

test "whatever fails, a run whose pipe goes over a limit isn't released" with scenarios {
  with_stages("copy", "copy", () => {
    limit = each("--max-lines 1", "--max-bytes 13")
    result = simulate(() => run_command("run p in --out o {limit}"))
    expect result.exit_code != 0 and read_file("o/batch.csv") is none
    scenarios.power_loss()
    expect has_no_journeys() or journey_ending() == not_released
  })
}

test "a limit that isn't a positive whole number is refused" with scenarios {
  with_stages("unknown", "unknown", () => {
    option = each("--max-lines", "--max-bytes")
    result =
      run_command("run p in --out o {option}={each("0", "-1", "1.5", "1e3", "5M", "0x10", "")}")
    expect result.exit_code == 2 and result.stderr.contains(option) and files_in("o").is_empty()
  })
}

test "the largest limits are accepted" with scenarios {
  with_stages("copy", "copy", () => {
    most = Int.max_value()
    expect run_command("run p in --out o --max-lines {most} --max-bytes {most}").exit_code == 0
  })
}

test "a journey comes from the run's folder alone" with scenarios {
  with_stages("reverse", "copy", () => {
    expect run_command("run p in --out o").exit_code == 0
    for file in ["p", "in"] { scenarios.remove_file(file) }
    expect run_command("journey o B") == CommandResult {
      stdout: """
        pipe    to     record
        input   a      B,,100
        a.main  b      B,,100
        b.main  batch  B,,100

        100 cents reached the batch, and 0 the rejects. The batch was released.

        """,
    }

    expect run_command("journey o Z") == refused("o: claim Z wasn't in this run")
  })
}

test "a journey doesn't call a claim missing if its stage's output never closed" with scenarios {
  with_stages("copy", "hang", () => {
    expect run_command("run p in --out o --timeout 10s").exit_code == 1
    printed = run_command("journey o B").stdout
    expect printed.contains("unsettled") and not printed.contains("missing")
    expect printed.ends_with("The batch was NOT released.\n")
  })
}

test "there's no journey from a run that was killed, or a damaged folder" with scenarios {
  with_stages("copy", "hang", () => {
    process = start_command("run p in --out o")
    expect process.wait_for_exit(1m) is none
    process.signal(:kill)
    expect run_command("journey o A") == refused("o: no run has finished in this folder")

    scenarios.write_file("o/pipeline.json", read_file("p") else "")
    scenarios.write_file("o/endings.json", each("", `{"stages":[]}`))
    expect run_command("journey o A") == refused("o: its pipeline.json or endings.json is damaged")
  })
}

fn changed(file: Str) -> CommandResult { refused("o: its {file} has changed since the run") }

test "a journey doesn't call a paid claim missing because a pipe's copy was cut short"
    with scenarios {
  with_stages("copy", "copy", () => {
    expect run_command("run p in --out o").exit_code == 0
    scenarios.write_file("o/pipes/b.main.csv", "A,,100\n")
    expect run_command("journey o B") == changed("pipes/b.main.csv")
  })
}

type Damage = cut_at_line | cut_in_line | added_to | same_size

fn damaged(contents: Str, how: Damage) -> Text {
  match how {
    :cut_at_line =>
      contents.lines()[..min(1, contents.lines().size)].map(line => "{line}\n").join("")
    :cut_in_line => contents.first_bytes(max(contents.size - 2, 0))
    :added_to => "{contents}B,,100\n"
    :same_size => contents
      .replace("100", "900")
      .replace(`"run": "copy", "main_to": "b"`, `"run": "nope", "main_to": "b"`)
  }
}

test "whichever of a run's files is changed, a journey is as it was or is refused" with scenarios {
  with_stages("copy", each("copy", "overwrite"), () => {
    _ = run_command("run p in --out o")
    journey = run_command("journey o B")
    expect journey.exit_code == 0
    how = each(Damage.all)
    for file in files_in("o").keys().filter(name => name != "endings.json") {
      original = read_file("o/{file}") else panic("it was listed")
      contents = damaged(original, how)
      is_evidence = file.starts_with("pipes/") or file == "pipeline.json"
      scenarios.write_file("o/{file}", contents)
      expect run_command("journey o B")
        == if is_evidence and contents != original { changed(file) } else { journey }
      scenarios.write_file("o/{file}", original)
    }
  })
}

const released = "The batch was released."
const not_released = "The batch was NOT released."

// The last sentence of claim B's journey through the run in `o`.
fn journey_ending() -> Text {
  result = run_command("journey o B")
  expect result.exit_code == 0
  (result.stdout.cut_text("the rejects. ").1 else "").trim()
}

test "a batch that the payment job has collected was still released" with scenarios {
  with_stages("copy", "copy", () => {
    expect run_command("run p in --out o").exit_code == 0
    for file in ["o/batch.csv", "o/rejects.csv"] { scenarios.remove_file(file) }
    expect journey_ending() == released
  })
}

test "a batch.csv that's put in a held run's folder wasn't released" with scenarios {
  with_stages("copy", "overwrite", () => {
    expect run_command("run p in --out o").exit_code == 1
    scenarios.write_file("o/batch.csv", "A,,100\nB,,100\n")
    expect journey_ending() == not_released
  })
}

const not_known = "It isn't known whether the batch was released."

fn has_no_journeys() -> Bool {
  run_command("journey o B") == refused("o: no run has finished in this folder")
}

// The journey has to end in the same way whatever becomes of the files that a run releases.
fn lasting_ending() -> Text {
  ending = journey_ending()
  for contents in ["by hand", read_file("o/pipes/b.main.csv") else ""] {
    for file in ["o/batch.csv", "o/rejects.csv"] {
      scenarios.write_file(file, contents)
      expect journey_ending() == ending
    }
  }

  for file in ["o/batch.csv", "o/rejects.csv"] {
    scenarios.remove_file(file)
    expect journey_ending() == ending
  }

  ending
}

test "whatever fails, and whatever becomes of the batch, a journey says nothing false"
    with scenarios {
  set_time_limit(120s)
  with_stages("copy", each("copy", "overwrite"), () => {
    result = simulate(() => run_command("run p in --out o"))

    // The payment job can collect a batch as soon as it appears, even if a power cut then undoes
    // it.
    was_released = read_file("o/batch.csv") is not none
    was_cut_off = read_file("o/rejects.csv") is not none
      and (result.exit_code != 0 or not Stderr.write.calls.is_empty())
    scenarios.power_loss()
    if has_no_journeys() {
      expect not was_released
    } else {
      ending = lasting_ending()
      expect ending == (if was_released { released } else { not_released })
        or (was_cut_off and ending == not_known)
    }
  })
}

test "a run that balanced but couldn't write its batch didn't release it" with scenarios {
  set_time_limit(120s)
  with_stages("copy", "copy", () => {
    scenarios.main_host().edit_disk(disk => {
      if each(true, false) {
        disk.failing_changes = [each(0..120)]
      } else {
        disk.free_bytes = 10 * each(0..120)
      }
    })

    result = run_command("run p in --out o")
    scenarios.main_host().edit_disk(disk => {
      expect disk.changes_tried < 120  // Or else the last ones are never made to fail.
      disk.failing_changes = []
      disk.free_bytes = 1_000_000
    })

    if read_file("o/batch.csv") is none {
      expect result.exit_code != 0 and (has_no_journeys() or lasting_ending() == not_released)
    }
  })
}

test "the exit code says that the batch is released, even if that can't be recorded"
    with scenarios {
  with_stages("copy", "copy", () => {
    // A first run counts the changes to the disk, so that the second can fail at its last.
    expect run_command("run p in --out first").exit_code == 0
    scenarios.main_host().edit_disk(disk => { disk.failing_changes = [disk.changes_tried - 1] })
    result = run_command("run p in --out o")
    expect result.exit_code == 0 and read_file("o/batch.csv") is not none
    expect result.stderr.starts_with("claimwatch: the batch is released, but that couldn't be")
  })
}

test "a journey that's asked for during a run doesn't deny a release that's under way"
    with scenarios {
  with_stages("copy", "copy", () => check_concurrent("run p in --out o", "journey o B"))
}

// Gives the two-stage run in `o` an early version's endings.json. That has no checksums and no
// comment rule, and in the first version no `release` either.
fn make_endings_old(release: Str? = none) {
  ending = `{"ending":{"exited":0},"main_closed":true,"reject_closed":true}`
  recorded = if release is some(status) { ",\"release\":\"{status}\"" } else { "" }
  scenarios.write_file("o/endings.json", "\{\"stages\":[{ending},{ending}]{recorded}}")
}

test "an old folder whose run was held says so, whatever is put in it" with scenarios {
  with_stages("copy", each("overwrite", "fail", "hang"), () => {
    expect run_command("run p in --out o --timeout 10s").exit_code == 1
    make_endings_old()
    expect lasting_ending() == not_released
  })
}

test "an old folder whose run balanced only shows a release while it has that batch"
    with scenarios {
  with_stages("copy", "copy", () => {
    expect run_command("run p in --out o").exit_code == 0
    make_endings_old()
    expect journey_ending() == released
    scenarios.write_file("o/batch.csv", "B,,100\n")
    expect journey_ending() == not_known
    scenarios.remove_file("o/batch.csv")
    expect journey_ending() == not_known
  })
}

test "an old folder still gives a journey if its report is gone or has been written over"
    with scenarios {
  with_stages("copy", each("copy", "fail"), () => {
    _ = run_command("run p in --out o")
    make_endings_old()
    scenarios.write_file("o/report.txt", each("", "see\nthe\nticket\n"))
    expect lasting_ending() == not_known
    scenarios.remove_file("o/report.txt")
    expect lasting_ending() == not_known
  })
}

test "a folder from a version that released an overpayment keeps its ending" with scenarios {
  with_stages("copy", "copy", () => {
    expect run_command("run p in --out o").exit_code == 0
    stages = [Stage { run: "copy", may: ["split"] }, Stage { run: "copy", may: ["reject"] }]
    scenarios.write_file("o/pipeline.json", declaration(stages))
    scenarios.write_file("o/pipes/a.main.csv", "A,,100\nB,door,600\nB,deductible,-500\n")
    scenarios.write_file("o/pipes/b.reject.csv", "B,deductible,-500\n")
    for file in ["o/pipes/b.main.csv", "o/batch.csv"] {
      scenarios.write_file(file, "A,,100\nB,door,600\n")
    }

    make_endings_old(release: each(none, some("released")))
    expect run_command("journey o B").stdout.ends_with(
      "B,deductible,-500\n\n600 cents reached the batch, and -500 the rejects. {released}\n"
    )
  })
}

test "a folder from a version that allowed a longer stage name still gives a journey"
    with scenarios {
  with_stages("copy", "copy", () => {
    expect run_command("run p in --out o").exit_code == 0
    name = "n".repeat(220)
    scenarios.write_file("o/pipeline.json", declaration([
      Stage { run: "copy" },
      Stage { name, run: "copy" },
    ]))
    for pipe in ["main", "reject"] {
      scenarios.write_file("o/pipes/{name}.{pipe}.csv", read_file("o/pipes/b.{pipe}.csv") else "")
      scenarios.remove_file("o/pipes/b.{pipe}.csv")
    }

    make_endings_old()
    expect journey_ending() == released
  })
}

test "a folder with checksums, from before a claim's record was spared, is read as it ran"
    with scenarios {
  source = `{"watch": {"payee": 4}, "stages": [{"name": "a", `
    + `"run": "echo '# v7'; sed 's/Ann/Bo/; s/Bob/Eve/'", `
    + `"may": ["comment"], "may_change": ["payee"], "main_to": "batch"}]}`
    + "\n"
  endings = `{"stages":[{"ending":{"exited":0},"main_closed":true,"reject_closed":true}],`
    + `"release":"not_released","checksums":{"pipes/input.csv":364133363,`
    + `"pipes/a.main.csv":2716877457,"pipes/a.reject.csv":0,"pipeline.json":3333170193}}`
  files: [(Str, [u8])] = [
    ("o/pipeline.json", source),
    ("o/endings.json", endings),
    ("o/pipes/input.csv", "C-1,,100,\"Lee, Ann\"\n#7,,5,Bob\n"),
    ("o/pipes/a.main.csv", "# v7\nC-1,,100,\"Lee, Bo\"\n#7,,5,Eve\n"),
    ("o/pipes/a.reject.csv", ""),
  ]

  with_files(files, () => {
    expect run_command("journey o #7") == CommandResult {
      stdout: """
        pipe   to  record
        input  a   #7,,5,Bob

        a exited successfully:
          missing: #7 (5 cents) went in and never came out

        0 cents reached the batch, and 0 the rejects. The batch was NOT released.

        """,
    }

    expect run_command("changes o") == CommandResult {
      stdout: """
        a changed payee of C-1 (100 cents) from "Lee, Ann" to "Lee, Bo"
        1 allowed and 0 not allowed. The batch was NOT released.

        """,
    }
  })
}

test "an old folder's copy that has lost its last newline still gives a journey" with scenarios {
  report = """
    stage  in  cents  main  cents  reject  cents
    a       2    300     2    300       0      0  balanced

    """
  files: [(Str, [u8])] = [
    ("o/pipeline.json", `{"stages": [{"name": "a", "run": "cat", "main_to": "batch"}]}`),
    (
      "o/endings.json",
      `{"stages":[{"ending":{"exited":0},"main_closed":true,"reject_closed":true}]}`,
    ),
    ("o/report.txt", report),
    ("o/pipes/input.csv", "C-1,,100\nC-2,,200\n"),
    ("o/pipes/a.main.csv", "C-1,,100\nC-2,,200"),
    ("o/pipes/a.reject.csv", ""),
  ]

  with_files(files, () => {
    expect run_command("journey o C-2") == CommandResult {
      stdout: """
        pipe    to     record
        input   a      C-2,,200
        a.main  batch  C-2,,200

        200 cents reached the batch, and 0 the rejects. {not_known}

        """,
    }
  })
}

const repaid = `changed payee of B (100 cents) from "" to "Bob"`

test "a released run's changes come from its folder alone" with scenarios {
  stages = [Stage { run: "repay", may_change: ["payee"] }, Stage { run: "reverse" }]
  with_pipeline(stages, watch: payee, () => {
    expect run_command("run p in --out o").exit_code == 0
    for file in ["p", "in", "o/batch.csv"] { scenarios.remove_file(file) }
    expect run_command("changes o")
      == CommandResult { stdout: "a {repaid}\n1 allowed and 0 not allowed. {released}\n" }
  })
}

test "a held run's changes are listed with exit code 0" with scenarios {
  stages = [Stage { run: "reverse", may_change: ["payee"] }, Stage { run: "repay" }]
  with_pipeline(stages, watch: payee, () => {
    expect run_command("run p in --out o").exit_code == 1 and read_file("o/batch.csv") is none
    expect run_command("changes o") == CommandResult {
      stdout: "b {repaid} (not allowed)\n0 allowed and 1 not allowed. {not_released}\n",
    }
  })
}

test "a run that watched nothing has no list of changes, however old its folder" with scenarios {
  stages = [Stage { run: "repay" }, Stage { run: "copy" }]
  with_pipeline(stages, watch: each(none, some(`{}`)), () => {
    expect run_command("run p in --out o").exit_code == 0
    expect run_command("changes o") == refused("o: its run watched no fields")
    make_endings_old()
    scenarios.write_file("o/pipes/input.csv", "A,,100\nB,,1")
    expect run_command("changes o") == refused("o: its run watched no fields")
  })
}

test "an old folder's copy that has lost its last newline still gives its changes" with scenarios {
  stages = [Stage { run: "repay", may_change: ["payee"] }, Stage { run: "copy" }]
  with_pipeline(stages, watch: payee, () => {
    expect run_command("run p in --out o").exit_code == 0
    make_endings_old()
    file = "o/pipes/{each("input", "a.main")}.csv"
    scenarios.write_file(file, (read_file(file) else "").trim_suffix("\n"))
    expect run_command("changes o")
      == CommandResult { stdout: "a {repaid}\n1 allowed and 0 not allowed. {released}\n" }
  })
}

test "the list of changes refuses and fails on a folder as a journey does" with scenarios {
  stages = [Stage { run: "repay", may_change: ["payee"] }, Stage { run: "copy" }]
  with_pipeline(stages, watch: payee, () => {
    expect run_command("run p in --out o").exit_code == 0
    for folder in ["nowhere", "in", "o/pipes"] {
      result = run_command("changes {folder}")
      expect result.exit_code == 2 and result == run_command("journey {folder} B")
    }

    file = each("endings.json", "pipeline.json", "pipes/input.csv", "pipes/b.reject.csv")
    is_removed = each(false, true)
    if is_removed {
      scenarios.remove_file("o/{file}")
    } else {
      scenarios.write_file("o/{file}", "x")
    }

    result = run_command("changes o")
    expect result == run_command("journey o B")
    expect result.exit_code == if is_removed and file != "endings.json" { 3 } else { 2 }
  })
}

test "a list of changes that's asked for during a run doesn't deny a release that's under way"
    with scenarios {
  stages = [Stage { run: "repay", may_change: ["payee"] }, Stage { run: "copy" }]
  with_pipeline(stages, watch: payee, () => check_concurrent("run p in --out o", "changes o"))
}

test "however its bytes arrive, a comment is in its pipe's copy and goes no further"
    with scenarios {
  written = "# v7\nA,,100,#1\r\n\n#B,,100\r\nB,,100\n# \"done,"
  commenter = Stage { run: writing(written + each("", "\n"), each(1..=12)), may: ["comment"] }
  with_pipeline([commenter, Stage { run: "copy" }], () => {
    expect run_command("run p in --out o") == CommandResult {
      stdout: """
        stage  in  cents  main  cents  reject  cents
        a       2    200     2    200       0      0  balanced
        b       2    200     2    200       0      0  balanced

        Everything balances. Released o/batch.csv

        """,
    }

    expect read_file("o/pipes/a.main.csv") == "{written}\n"
    expect read_file("o/pipes/b.main.csv") == "A,,100,#1\nB,,100\n"
  })
}

test "a comment isn't in a journey or a list of changes, even if it spells a record"
    with scenarios {
  commenter = Stage {
    run: writing("# v7\nA,,100,Ann\n#7, checked\n#7,,5,Eve\n#8,,5,Eve\n"),
    may: ["comment"],
  }

  with_pipeline([commenter, Stage { run: "copy" }], watch: payee, () => {
    scenarios.write_file("in", "A,,100,Ann\n#7,,5,Bob\n")
    expect run_command("run p in --out o").exit_code == 1
    change = `payee of #7 (5 cents) from "Bob" to "Eve"`
    expect run_command("changes o").stdout
      == "a changed {change} (not allowed)\n0 allowed and 1 not allowed. {not_released}\n"
    expect run_command("journey o #8") == refused("o: claim #8 wasn't in this run")
    expect run_command("journey o #7").stdout == """
      pipe    to     record
      input   a      #7,,5,Bob
      a.main  b      #7,,5,Eve
      b.main  batch  #7,,5,Eve

      a exited successfully:
        changed: {change}

      5 cents reached the batch, and 0 the rejects. The batch was NOT released.

      """
  })
}

test "a run that took a claim's record for a comment keeps its journey and its changes"
    with scenarios {
  commenter = Stage { run: writing("A,,100,Ann\n"), may: ["comment"] }
  with_pipeline([commenter, Stage { run: "copy" }], watch: payee, () => {
    scenarios.write_file("in", "A,,100,Ann\n#7,,5,Bob\n")
    expect run_command("run p in --out o").exit_code == 1

    // Stage a wrote the record, and b was never sent it.
    scenarios.write_file("o/pipes/a.main.csv", "A,,100,Ann\n#7,,5,Eve\n")
    make_endings_old()
    expect run_command("changes o").stdout == "0 allowed and 0 not allowed. {not_released}\n"
    expect run_command("journey o #7").stdout == """
      pipe   to  record
      input  a   #7,,5,Bob

      a exited successfully:
        missing: #7 (5 cents) went in and never came out

      0 cents reached the batch, and 0 the rejects. The batch was NOT released.

      """
  })
}

test "where no stage may comment, a claim's number can begin with #" with scenarios {
  with_stages("copy", "reverse", () => {
    scenarios.write_file("in", "#7,,5\nB,,100\n")
    expect run_command("run p in --out o").exit_code == 0
    expect read_file("o/batch.csv") == "B,,100\n#7,,5\n"
    expect run_command("journey o #7").stdout.contains("b.main  batch  #7,,5\n")
  })
}

test "comments count against both limits" with scenarios {
  written = "# v7\nA,,100\nB,,100\n# end"
  commenter = Stage { run: writing(written, each(1, 99)), may: ["comment"] }
  with_pipeline([commenter, Stage { run: "copy" }], () => {
    (max_lines, max_bytes) = each((4, 24), (3, 24), (4, 23), (4, 18), (4, 4))
    result = run_command("run p in --out o --max-lines {max_lines} --max-bytes {max_bytes}")
    (kept, passed) = fitting_lines(written, max_lines, max_bytes)
    expect result.exit_code == (if passed is none { 0 } else { 1 })
    expect not result.stdout.contains("unreadable")
    if passed is some(limit) {
      expect result.stdout.contains("its main pipe went past {limit}\n")
      expect read_file("o/pipes/a.main.csv") == kept
    }
  })
}

test "a pipe's copy has changed even if only a comment has" with scenarios {
  commenter = Stage { run: writing("# v7\nA,,100\nB,,100\n"), may: ["comment"] }
  with_pipeline([commenter, Stage { run: "copy" }], () => {
    expect run_command("run p in --out o").exit_code == 0 and journey_ending() == released
    scenarios.write_file("o/pipes/a.main.csv", each("", "# v8\n") + "A,,100\nB,,100\n")
    expect run_command("journey o B") == changed("pipes/a.main.csv")
  })
}

test "whatever fails, a batch has no comments, and its evidence has them all" with scenarios {
  written = "# v7\nA,,100\nB,,100\n# end\n"
  commenter = Stage { run: writing(written, 8), may: ["comment"] }
  with_pipeline([commenter, Stage { run: "copy" }], () => {
    result = simulate(() => run_command("run p in --out o"))
    scenarios.power_loss()
    if result.exit_code == 0 or read_file("o/batch.csv") is not none {
      expect read_file("o/batch.csv") == "A,,100\nB,,100\n"
      expect read_file("o/pipes/a.main.csv") == written
    }
  })
}

test "a stage that adds a field to every line isn't blamed for an empty one" with scenarios {
  with_stages("stamp", "copy", () => {
    scenarios.write_file("in", "\nC-1,,100\n\r\nC-2,,50\n\n")
    expect run_command("run p in --out o").exit_code == 0
    expect read_file("o/batch.csv") == "C-1,,100,ok\nC-2,,50,ok\n"
  })
}

table Gap | text: Str {
  nothing | ""
  lf      | "\n"
  cr_lf   | "\r\n"
  several | "\r\n\n\n\r\n"
}

fn claims_with_gaps() -> Text {
  "{each(Gap.all).text}A,,100\r\n{each(Gap.all).text}B,,100\n{each(Gap.all).text}"
}

test "a stage gets all but the empty lines, from the input or a stage, however they arrive"
    with scenarios {
  written = claims_with_gaps()
  piece_size = each(none, some(1), some(99))
  first = if piece_size is some(size) { writing(written, size) } else { "exact" }
  with_stages(first, "exact", () => {
    scenarios.write_file("in", written)
    expect run_command("run p in --out o").exit_code == 0

    // The exact stage's own pipe shows what it read.
    reader = if piece_size is none { "a" } else { "b" }
    expect read_file("o/pipes/{reader}.main.csv") == "A,,100\r\nB,,100\n"
    expect read_file("o/pipes/input.csv") == written
    if piece_size is not none { expect read_file("o/pipes/a.main.csv") == written }
  })
}

test "a claim whose number begins with # gets through a stage that may comment" with scenarios {
  with_pipeline([Stage { run: "copy", may: ["comment"] }, Stage { run: "copy" }], () => {
    scenarios.write_file("in", "#1001,,100\n")
    expect run_command("run p in --out o").exit_code == 0
    expect run_command("journey o #1001").stdout == """
      pipe    to     record
      input   a      #1001,,100
      a.main  b      #1001,,100
      b.main  batch  #1001,,100

      100 cents reached the batch, and 0 the rejects. The batch was released.

      """
  })
}

test "a stage that may comment isn't blamed for another's total that it passes on" with scenarios {
  totaler = Stage { run: writing("A,,100\nB,,100\n#total,,200") }
  with_pipeline([totaler, Stage { run: "copy", may: ["comment"] }], () => {
    expect run_command("run p in --out o").stdout == """
      stage  in  cents  main  cents  reject  cents
      a       2    200     3    400       0      0  UNBALANCED
      b       2    200     2    200       0      0  balanced

      a exited successfully:
        invented: #total (200 cents) came out and never went in

      HELD: no batch was released. See o/report.txt

      """
    journey = run_command("journey o #total").stdout
    expect journey.contains("invented: #total") and not journey.contains("missing")
  })
}

// Claim numbers that look more or less like comments, and like each other.
table Number | text: Str {
  plain      | "1001"
  hashed     | "#1001"
  shorter    | "#100"
  only_hash  | "#"
  total      | "#total"
}

// What follows a number in a line that a stage adds.
table Remark | text: Str     | spells_record: Bool {
  nothing    | ""            | false
  words      | ", checked"   | false
  dollars    | ",,1.00"      | false
  open_quote | `,,100,"late` | false
  whole      | ",,100"       | true
  count      | ",2,150\r"    | true
}

data Addition { number: Number, remark: Remark }

test "whatever the claims are numbered, only a stage that adds what it may not is blamed" (
  numbers: Set<Number>,
  additions: List<Addition>,
  may_comment: Bool,
  is_cr_lf: Bool,
) with scenarios {
  input = numbers.map(number => "{number.text},,100{if is_cr_lf { "\r" } else { "" }}\n").join("")
  added = additions.map(each => "{each.number.text}{each.remark.text}\n").join("")
  is_innocent = additions.all(each => {
    is_of_claim = each.remark.spells_record and numbers.has(each.number)
    may_comment and each.number is not :plain and not is_of_claim
  })

  adder = Stage { run: writing("{added}{input}"), may: if may_comment { ["comment"] } else { [] } }
  with_pipeline([adder, Stage { run: "exact", may: ["comment"] }], () => {
    scenarios.write_file("in", input)
    rows = run_command("run p in --out o").stdout.lines()
    expect rows[1].ends_with(" balanced") == is_innocent and rows[2].ends_with(" balanced")
    expect read_file("o/batch.csv") == if is_innocent { some(input) } else { none }
    if is_innocent { expect read_file("o/pipes/b.main.csv") == input }
  })
}
