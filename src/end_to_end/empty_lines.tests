// No stage is sent an empty line.
import server/scenarios { read_file, run_command }
import ../main { with_stages, writing }

table Gap | text: Str {
  nothing | ""
  lf      | "\n"
  cr_lf   | "\r\n"
  several | "\r\n\n\n\r\n"
}

fn claims_with_gaps() -> Text {
  "{each(Gap.all).text}A,,100\r\n{each(Gap.all).text}B,,100\n{each(Gap.all).text}"
}

test "a stage that adds a field to every line isn't blamed for an empty one" with scenarios {
  with_stages("stamp", "copy", () => {
    scenarios.write_file("in", "\nC-1,,100\n\r\nC-2,,50\n\n")
    expect run_command("run p in --out o").exit_code == 0
    expect read_file("o/batch.csv") == "C-1,,100,ok\nC-2,,50,ok\n"
  })
}

test "a stage gets all but the empty lines, from the input or a stage, however they arrive"
    with scenarios {
  written = claims_with_gaps()
  piece_size = each(none, some(1), some(99))
  first = if piece_size is some(size) { writing(written, size) } else { "exact" }
  with_stages(first, "exact", () => {
    scenarios.write_file("in", written)
    expect run_command("run p in --out o").exit_code == 0

    // The exact stage's own pipe shows what it read.
    reader = if piece_size is none { "a" } else { "b" }
    expect read_file("o/pipes/{reader}.main.csv") == "A,,100\r\nB,,100\n"
    expect read_file("o/pipes/input.csv") == written
    if piece_size is not none { expect read_file("o/pipes/a.main.csv") == written }
  })
}
