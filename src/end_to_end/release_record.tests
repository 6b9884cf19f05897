// What a journey says of whether the batch was released.
import server/scenarios { check_concurrent, read_file, run_command }
import ../main {
  has_no_journeys, journey_ending, lasting_ending, not_known, not_released, released, with_stages,
}

test "a batch that the payment job has collected was still released" with scenarios {
  with_stages("copy", "copy", () => {
    expect run_command("run p in --out o").exit_code == 0
    for file in ["o/batch.csv", "o/rejects.csv"] { scenarios.remove_file(file) }
    expect journey_ending() == released
  })
}

test "a batch.csv that's put in a held run's folder wasn't released" with scenarios {
  with_stages("copy", "overwrite", () => {
    expect run_command("run p in --out o").exit_code == 1
    scenarios.write_file("o/batch.csv", "A,,100\nB,,100\n")
    expect journey_ending() == not_released
  })
}

test "whatever fails, and whatever becomes of the batch, a journey says nothing false"
    with scenarios {
  set_time_limit(120s)
  with_stages("copy", each("copy", "overwrite"), () => {
    result = simulate(() => run_command("run p in --out o"))

    // The payment job can collect a batch as soon as it appears, even if a power cut then undoes
    // it.
    was_released = read_file("o/batch.csv") is not none
    was_cut_off = read_file("o/rejects.csv") is not none
      and (result.exit_code != 0 or not Stderr.write.calls.is_empty())
    scenarios.power_loss()
    if has_no_journeys() {
      expect not was_released
    } else {
      ending = lasting_ending()
      expect ending == (if was_released { released } else { not_released })
        or (was_cut_off and ending == not_known)
    }
  })
}

test "a run that balanced but couldn't write its batch didn't release it" with scenarios {
  set_time_limit(120s)
  with_stages("copy", "copy", () => {
    scenarios.main_host().edit_disk(disk => {
      if each(true, false) {
        disk.failing_changes = [each(0..120)]
      } else {
        disk.free_bytes = 10 * each(0..120)
      }
    })

    result = run_command("run p in --out o")
    scenarios.main_host().edit_disk(disk => {
      expect disk.changes_tried < 120  // Or else the last ones are never made to fail.
      disk.failing_changes = []
      disk.free_bytes = 1_000_000
    })

    if read_file("o/batch.csv") is none {
      expect result.exit_code != 0 and (has_no_journeys() or lasting_ending() == not_released)
    }
  })
}

test "a journey that's asked for during a run doesn't deny a release that's under way"
    with scenarios {
  with_stages("copy", "copy", () => check_concurrent("run p in --out o", "journey o B"))
}
