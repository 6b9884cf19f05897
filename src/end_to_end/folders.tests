// Each run has a folder to itself.
import io
import sim
import server/scenarios { check_concurrent, read_file, run_command, start_command }
import ../main {
  Stage, declaration, files_in, journey_ending, not_released, refused, released, with_stages,
}

// What an operator may do to the folder `o`, to use its name again.
type Clearing = removed | moved | emptied

fn clear_away(how: Clearing) {
  scenarios.main_host().run_function(() => match how {
    :removed => io.remove_tree("o")
    :moved => io.rename("o", "old")
    :emptied => for name in io.list_names("o") { io.remove_tree("o/{name}") }
  })
}

test "a folder isn't used twice, so an old batch can't pass for a new one" with scenarios {
  with_stages("copy", "copy", () => {
    expect run_command("run p in --out o").exit_code == 0
    scenarios.write_file("in", "C,,5\n")
    expect run_command("run p in --out o")
      == refused("o: it isn't empty, and each run needs its own folder")
    expect read_file("o/batch.csv") == "A,,100\nB,,100\n"
  })
}

test "a file is refused as a run's folder" with scenarios {
  with_stages("unknown", "unknown", () => {
    scenarios.write_file("o", "a file\n")
    expect run_command("run p in --out o") == refused("o: it isn't a folder")
    expect run_command("journey o B") == refused("o: it isn't a folder")
    expect read_file("o") == "a file\n"
  })
}

test "of two runs that want the same folder at once, one gets it" with scenarios {
  with_stages("copy", "copy", () => {
    scenarios.write_file("other", "C,,5\n")
    check_concurrent("run p in --out o", "run p other --out o")
  })
}

test "a run that's given up on doesn't write over the one that took its place" with scenarios {
  with_stages("copy", "slow", () => {
    stuck = start_command("run p in --out o --timeout {each("30m", "2h")}")
    expect stuck.wait_for_exit(1m) is none
    clear_away(each(Clearing.all))
    second = each("copy", "overwrite")
    scenarios.write_file("p", declaration([Stage { run: "copy" }, Stage { run: second }]))
    expect run_command("run p in --out o").exit_code == if second == "copy" { 0 } else { 1 }

    files = files_in("o")
    exit_code = stuck.wait_for_exit(2h)
    expect journey_ending() == if second == "copy" { released } else { not_released }
    expect files_in("o") == files and exit_code == 3
  })
}

test "whenever another run's folder takes the place of its own, a run leaves that one alone"
    with scenarios {
  set_time_limit(120s)
  with_stages("copy", "copy", () => {
    scenarios.write_file("other", "C,,5\n")
    expect run_command("run p other --out theirs").exit_code == 0
    files = files_in("theirs")
    operation = each(1..=250)
    (result, swap) = sim.pause_at_file_operation(
      operation,
      1m,
      () => run_command("run p in --out o"),
      _ => scenarios.main_host().run_function(() => {
        if io.exists("o") { io.rename("o", "old") }
        io.rename("theirs", "o")
      }),
    )

    if operation == 250 { expect swap is none }  // So no operation was left out.
    if swap is not none {
      expect files_in("o") == files
      expect (result.exit_code == 0) == (read_file("old/batch.csv") is not none)
    }
  })
}
