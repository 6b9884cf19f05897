// These tests run the real main on a simulated machine. A simulated stage can't write to its reject
// pipe, so the scripts in test/ cover that with real processes.
import io
import server/scenarios { CommandResult, run_command }

// Stands in for `sh -c -- COMMAND`.
fn shell(_program: Str) -> u8 {
  play("{Env.args()[2]}") catch e { panic("a stage failed: {e}") }
}

fn play(command: Str) -> u8 {
  var lines = io.read_stdin().utf8_lossy().lines().map(line => "{line}\n")
  match command {
    "copy" | "fail" => {}
    "reverse" => lines.reverse()
    "overwrite" => lines[1] = lines[0]
    else => panic("no such command")
  }

  io.write_stdout(lines.join(""))
  if command == "fail" { 4 } else { 0 }
}

// A scene in which `p` declares two stages with these commands, and `in` has two claims.
fn with_stages(first: Str, second: Str, scene: fn()) {
  declaration = `{"stages": [{"name": "a", "run": "FIRST", "main_to": "b"},`.replace("FIRST", first)
    + `{"name": "b", "run": "SECOND", "main_to": "batch"}]}`.replace("SECOND", second)
  files: [(Str, [u8])] = [("p", declaration), ("in", "A,,100\nB,,100")]
  scenarios.run(main, autostart: false, files: files, other_programs: shell, scene)
}

test "a run that only reorders its claims balances" with scenarios {
  with_stages("reverse", "copy", () => {
    expect run_command("run p in") == CommandResult {
      stdout: """
        stage  in  cents  main  cents  reject  cents
        a       2    200     2    200       0      0  balanced
        b       2    200     2    200       0      0  balanced

        """,
    }
  })
}

test "a stage that exits successfully is named if it loses one claim and doubles another"
    with scenarios {
  with_stages("overwrite", "reverse", () => {
    expect run_command("run p in") == CommandResult {
      exit_code: 1,
      stdout: """
        stage  in  cents  main  cents  reject  cents
        a       2    200     2    200       0      0  UNBALANCED
        b       2    200     2    200       0      0  balanced

        a exited successfully:
          doubled: an extra A (100 cents) came out
          missing: B (100 cents) went in and never came out

        """,
    }
  })
}

test "a stage that fails is named" with scenarios {
  with_stages("copy", "fail", () => {
    result = run_command("run p in")
    expect result.exit_code == 1 and result.stdout.contains("\nb exited with code 4.\n")
  })
}

fn refused(message: Str) -> CommandResult {
  CommandResult { exit_code: 2, stderr: "claimwatch: {message}\n" }
}

test "a bad declaration or input is refused before any stage starts" with scenarios {
  with_stages("unknown", "unknown", () => {
    expect run_command("run p x") == refused("x: no such file or folder")
    expect run_command("run p p")
      == refused("p: line 1: a claim number has to be printable ASCII, with no spaces or quotes")
    scenarios.write_file("p", `{"stages": []}`)
    expect run_command("run p in") == refused(`p: no stage's main pipe leads to "batch"`)
  })
}
