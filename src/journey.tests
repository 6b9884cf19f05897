import ./samples { branching_pipeline, good_night, stage_run }

fn journey_of(number: Str, take seen: Traffic, release: Release) -> Text? {
  seen.input = lines_about(number, seen.input)
  for edit run in seen.runs {
    run.main.bytes = lines_about(number, run.main.bytes)
    run.reject.bytes = lines_about(number, run.reject.bytes)
  }

  text(branching_pipeline(), seen, release)
}

test "a claim that's rejected, passes on review and is split" {
  expect journey_of("B", good_night(), :released) == """
    pipe             to        record
    input            validate  B,,100
    validate.reject  review    B,,100,late
    review.main      split     B,,100
    split.main       batch     B,glass,100

    100 cents reached the batch, and 0 the rejects. The batch was released.

    """
}

test "a journey shows its own claim's problems, and no other's" {
  var seen = good_night()
  seen.runs[1] = stage_run("B,,100")
  seen.runs[2] = stage_run("A,,1 B,,100")
  expect journey_of("C", seen, :not_released) == """
    pipe             to        record
    input            validate  C,,7
    validate.reject  review    C,,7,lapsed

    review exited successfully:
      missing: C (7 cents) went in and never came out

    0 cents reached the batch, and 0 the rejects. The batch was NOT released.

    """
}

test "a claim that a stage made up has a journey too" {
  var seen = good_night()
  seen.runs[2].main.bytes.extend("Z,,5\n")
  expect (journey_of("Z", seen, :not_released) else "").contains("invented: Z")
}

test "only the whole number matches" {
  expect lines_about("C1", "C1,,1\nC10,,1\nXC1,,1\nC2,C1,1\nC1,oops\n") == "C1,,1\nC1,oops\n".bytes
  expect journey_of(each("", "Z", "A,door"), good_night(), :released) is none
}

// The table of a journey, with one space between its columns.
fn rows(number: Str, seen: Traffic) -> List<Text> {
  printed = journey_of(number, seen, :not_released) else return []
  printed.cut_text("\n\n").0.lines()[1..].map(row => row.words().list().join(" "))
}

test "a claim that's cut down to its number is still shown, however its line ends" {
  var seen = good_night()
  seen.runs[1].reject.bytes = each("C\n", "C\r\n").bytes
  expect rows("C", seen)
    == ["input validate C,,7", "validate.reject review C,,7,lapsed", "review.reject rejects C"]
}

test "an empty line is about no claim, however it ends" {
  expect lines_about(each("", "\r"), "\n\r\n") == []
}

test "what a terminal can't safely show is spelled out, and the rest of the line is kept" {
  var seen = good_night()
  byte = each(u8('\t'), u8('\r'), u8(0x1b), u8(0xfc))
  seen.runs[1].reject.bytes = concat(["C,,7,a", [byte], "b\n"])
  expect rows("C", seen).last() == "review.reject rejects C,,7,a\\x{byte.hex(2)}b"
}

test "a name that a stage changed looks different, even in Latin-1" {
  var seen = good_night()
  seen.runs[0].reject.bytes = concat(["C,,7,M", [u8(0xfc)], "ller\n"])
  seen.runs[1].reject.bytes = concat(["C,,7,M", [u8(0xf6)], "ller\n"])
  expect rows("C", seen)[1..]
    == [`validate.reject review C,,7,M\xfcller`, `review.reject rejects C,,7,M\xf6ller`]
}

// How a journey shows these further fields of a record.
fn shown_fields(fields: [u8]) -> Text {
  var seen = good_night()
  seen.runs[1].reject.bytes = concat(["C,,7,", fields, "\r\n"])
  printed = journey_of("C", seen, :not_released) else panic("it has lines")
  row = printed.lines()[3]
  row.cut_text("C,,7,").1 else panic("it isn't the record: {row}")
}

fn as_hex(bytes: [u8]) -> Text { bytes.map(byte => "\\x{byte.hex(2)}").join("") }

table is_spelled_out(code: Int) -> Bool {
  0..=0x1f or 0x7f..=0x9f                 => true                          // Controls.
  0x61c or 0x200e or 0x200f or 0x202a..=0x202e or 0x2066..=0x2069 => true  // Direction marks.
  0x2028 or 0x2029 or 0x10fe80..=0x10feff => true                          // See NOTES.md.
  else                                    => false
}

test "every control character and direction mark is spelled out, and all other text stays" {
  for block in 0..0x110 {
    var written = "", expected = ""
    for code in block * 0x1000..(block + 1) * 0x1000 {
      char = Char.of(u32(code)) else continue
      if char == '\n' { continue }
      text = "{char}"
      written.add(text)
      expected.add(if is_spelled_out(code) { as_hex(text) } else { text.replace(`\`, `\\`) })
    }

    expect shown_fields(written) == expected
  }
}

test "each byte that isn't UTF-8 is spelled out, and the text around it stays" {
  // Lone bytes, a character that's cut off, an overlong one, a surrogate, and one that's too high.
  sequences: List<List<u8>> = List.filled_by(0x80, at => concat([[u8(0x80 + at)]]))
    + [[0xe2, 0x82], [0xc0, 0xaf], [0xed, 0xa0, 0x80], [0xf4, 0x90, 0x80, 0x80]]
  after = each("", "ü", " ")
  for bytes in sequences {
    expect shown_fields(concat(["é", bytes, after])) == "é{as_hex(bytes)}{after}"
  }
}

fn read_back(shown: Str) -> List<u8> {
  (plain, some(escape)) = shown.cut('\\') else return copy shown.bytes
  if escape.starts_with(`\`) { return concat([plain, `\`, read_back(escape[1..])]) }
  expect escape.starts_with("x")
  byte = u8(escape[1..3].parse_digits(16) else panic("it isn't hex"))
  concat([plain, [byte], read_back(escape[3..])])
}

// Bytes, and text that could be taken for the way that they're shown.
type Scrap = byte(u8) | char(Char) | backslash | like_an_escape | replacement | space

test "a line can be read back from its journey, so no other looks the same" (scraps: List<Scrap>) {
  fields = scraps
    .flat_map(scrap => match scrap {
      :byte(byte) => concat([[byte]])
      :char(char) => concat(["{char}"])
      :backslash => concat([`\`])
      :like_an_escape => concat([`\xfc`])
      :replacement => concat(["\u{fffd}"])
      :space => concat([" "])
    })
    .filter(byte => byte != '\n')
  expect read_back(shown_fields(fields)) == fields
}

// Any line may be in any pipe, as after stages that went wrong. The numbers resemble each other.
table Number | text: Str {
  short      | "C1"
  longer     | "C10"
  suffixed   | "XC1"
  lowercase  | "c1"
  marked     | "\u{feff}C1"
}

table Rest   | text: Str {
  whole      | ",,100"
  altered    | ",,+099"
  item       | ",C1,60,né"
  bad_cents  | ",,1.5"
  open_quote | `,,1,"C1`
  nothing    | ""
}

table LineEnd | text: Str {
  lf          | "\n"
  cr_lf       | "\r\n"
  then_empty  | "\n\r\n\n"
}

const pipes = [
  "input validate",
  "validate.main split",
  "validate.reject review",
  "review.main split",
  "review.reject rejects",
  "split.main batch",
  "split.reject rejects",
]

type PipeIndex = Int where 0 <= it < 7
data Line { pipe: PipeIndex, number: Number, rest: Rest, end: LineEnd }

fn night_with(lines: [Line]) -> Traffic {
  var tapes = List.filled(pipes.size, traffic.Tape { is_closed: true })
  for line in lines {
    tapes[line.pipe].bytes.extend("{line.number.text}{line.rest.text}{line.end.text}")
  }

  runs = List.filled_by(3, at => {
    traffic.StageRun { main: tapes[2 * at + 1], reject: tapes[2 * at + 2], ending: :exited(0) }
  })

  Traffic { input: tapes[0].bytes, runs }
}

test "a journey shows each of its claim's lines in each pipe, and no other" (lines: List<Line>) {
  for number in Number.all {
    expected = lines.filter(line => line.number == number).sorted_by(line => line.pipe)
    expect rows(number.text, night_with(lines))
      == expected.map(line => "{pipes[line.pipe]} {number.text}{line.rest.text}")
  }
}

test "a journey has the problems that the report has for its claim" (lines: List<Line>) {
  seen = night_with(
    lines.filter(line => line.number is :short | :lowercase and line.rest is :whole | :altered)
  )
  reported =
    audit.audit_stages(branching_pipeline(), seen).flat_map(stage => report.problems(stage))
  printed = journey_of("C1", seen, :not_released) else ""
  expect printed.lines().filter_map(line => line.strip_prefix("  ")).map(line => "{line}")
    == reported.filter(problem => problem.contains("C1"))
}
