// What the tests in end_to_end/ share. They run the real main on a simulated machine. A simulated
// stage can't write to its reject pipe, so the scripts in test/ cover that with real processes.
import io
import json
import tasks
import server/scenarios { CommandResult, read_file, run_command }

// Stands in for `sh -c -- COMMAND`.
fn shell(_program: Str) -> u8 {
  play("{Env.args()[2]}") catch _ { 5 }  // The simulation can fail its reads and writes too.
}

// Writes `text` in pieces of this size, which are read one at a time.
fn dribble(text: Str, piece_size: Int) -> u8 {
  for piece in text.bytes.chunks(piece_size) {
    io.write_stdout(piece)
    _ = tasks.sleep(1s)
  }

  0
}

// The commands that a test's stages can run.
fn play(command: Str) -> u8 {
  if command.strip_prefix("dribble ") is some(arguments) {
    (size, text) = arguments.cut(' ')
    return dribble(text else "", size.to_int() else panic("no size"))
  }

  if command == "exact" { return dribble(io.read_stdin().utf8_lossy(), 99) }

  var lines = io.read_stdin().utf8_lossy().lines().map(line => "{line}\n")
  match command {
    "copy" | "fail" => {}
    "slow" => { _ = tasks.sleep(1h) }
    "reverse" => lines.reverse()
    "repay" => lines = lines.map(line => line.replace("B,,100", "B,,100,Bob"))
    "stamp" => lines = lines.map(line => line.replace("\n", ",ok\n"))
    "overwrite" => if lines.size > 1 { lines[1] = lines[0] }
    "hang" => {
      io.write_stdout("A,,100\nB,,1")
      _ = tasks.sleep(24h)
    }
    else => panic("no such command")
  }

  io.write_stdout(lines.join(""))
  if command == "fail" { 4 } else { 0 }
}

// The command of a stage that writes `text` in pieces of this size, whatever it's sent.
pub fn writing(text: Str, piece_size: Int = 99) -> Text { "dribble {piece_size} {text}" }

// A stage with no name of its own is called a if it's the first, and b if it's the second.
pub data Stage { name: Text? = none, run: Text, may: List<Text> = [], may_change: List<Text> = [] }

// A declaration's `watch`, for the payee alone.
pub const payee = `{"payee": 4}`

// Declares these stages in a row, with the last one's main pipe leading to the batch.
pub fn declaration(stages: [Stage], watch: Str? = none) -> Text {
  names = List.filled_by(stages.size, at => json.quote(stages[at].name else ["a", "b"][at]))
  declared = List.filled_by(stages.size, at => {
    stage = stages[at]
    var fields = "\"name\": {names[at]}, \"run\": {json.quote(stage.run)}"
    if not stage.may.is_empty() { fields.add(", \"may\": {json_list(stage.may)}") }
    if not stage.may_change.is_empty() {
      fields.add(", \"may_change\": {json_list(stage.may_change)}")
    }

    main_to = names.get(at + 1) else `"batch"`
    "\{{fields}, \"main_to\": {main_to}}"
  })

  watching = if watch is some(watched) { "\"watch\": {watched}, " } else { "" }
  "\{{watching}\"stages\": [{declared.join(",")}]}"
}

fn json_list(words: [Text]) -> Text { "[{words.map(word => json.quote(word)).join(", ")}]" }

// A scene whose disk has only these files.
pub fn with_files(files: [(Str, [u8])], scene: fn()) {
  scenarios.run(main, autostart: false, files: files, other_programs: shell, scene)
}

// A scene in which `p` has this declaration, and `in` has two claims.
pub fn with_pipeline(stages: [Stage], watch: Str? = none, scene: fn()) {
  source = declaration(stages, watch)
  with_files([("p", source), ("in", "A,,100\nB,,100\n")], scene)
}

// The same, for two stages with these commands and no permissions.
pub fn with_stages(first: Str, second: Str, scene: fn()) {
  with_pipeline([Stage { run: first }, Stage { run: second }], scene)
}

pub fn files_in(folder: Str) -> Map<Text, List<u8>> {
  files = scenarios.main_host().edit_disk(disk => copy disk.files)
  Map.of_pairs(files.filter_map((path, bytes) => {
    (copy try path.strip_prefix("{folder}/"), bytes)
  }))
}

pub fn refused(message: Str) -> CommandResult {
  CommandResult { exit_code: 2, stderr: "claimwatch: {message}\n" }
}

pub const released = "The batch was released."
pub const not_released = "The batch was NOT released."
pub const not_known = "It isn't known whether the batch was released."

// The last sentence of claim B's journey through the run in `o`.
pub fn journey_ending() -> Text {
  result = run_command("journey o B")
  expect result.exit_code == 0
  (result.stdout.cut_text("the rejects. ").1 else "").trim()
}

pub fn has_no_journeys() -> Bool {
  run_command("journey o B") == refused("o: no run has finished in this folder")
}

// The journey has to end in the same way whatever becomes of the files that a run releases.
pub fn lasting_ending() -> Text {
  ending = journey_ending()
  for contents in ["by hand", read_file("o/pipes/b.main.csv") else ""] {
    for file in ["o/batch.csv", "o/rejects.csv"] {
      scenarios.write_file(file, contents)
      expect journey_ending() == ending
    }
  }

  for file in ["o/batch.csv", "o/rejects.csv"] {
    scenarios.remove_file(file)
    expect journey_ending() == ending
  }

  ending
}

// How `changes` lists what the command repay does.
pub const repaid = `changed payee of B (100 cents) from "" to "Bob"`
