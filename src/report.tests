import ./samples {
  branching_pipeline, good_night, itemized_night, itemizing_pipeline, stage_run, watched_night,
  watching_pipeline,
}
import ./traffic { Traffic }

fn report_of(
  seen: Traffic,
  plan: Pipeline = branching_pipeline(),
  max_problems: Size = 99,
) -> Text {
  text(plan, audit.audit(plan, seen), max_problems)
}

// What the report says after its table and the empty line below that.
fn details(
  seen: Traffic,
  plan: Pipeline = branching_pipeline(),
  max_problems: Size = 99,
) -> List<Text> {
  report_of(seen, plan, max_problems).lines()[plan.stages.size + 2..].map(line => "{line}")
}

test "a good night is just the table" {
  expect report_of(good_night()) == """
    stage     in  cents  main  cents  reject  cents
    validate   3    207     1    100       2    107  balanced
    review     2    107     1    100       1      7  balanced
    split      2    200     3    200       0      0  balanced

    """
}

test "a lost claim and a doubled one are named, though the totals agree" {
  var seen = good_night()
  seen.runs[2] = stage_run("A,,100 A,,100")
  expect report_of(seen).contains("split      2    200     2    200       0      0  UNBALANCED\n")
  expect details(seen) == [
    "split exited successfully:",
    "  doubled: an extra A (100 cents) came out",
    "  missing: B (100 cents) went in and never came out",
  ]
}

test "each other kind of problem has its words" {
  var seen = good_night()
  seen.runs[1] = stage_run("B,,99", reject: "C,tow,7")
  seen.runs[2] = stage_run("A,door,60 A,paint,39 Z,,5 \u{1b}[2J", reject: "B,,99")
  expect details(seen) == [
    "review exited successfully:",
    "  not allowed: C was split",
    "  altered: B (100 cents) came out as 99 cents",
    "",
    "split exited successfully:",
    "  bad split: the items of A add up to 99 cents, not 100",
    "  invented: Z (5 cents) came out and never went in",
    "  not allowed: B (99 cents) was rejected",
    "  unreadable: \"\\x1b[2J\" in its main pipe: expected CLAIM,ITEM,CENTS",
  ]
}

// How the report quotes this unreadable line.
fn quoted(line: [u8]) -> Text {
  var seen = good_night()
  seen.runs[2].main.bytes.extend(concat([line, "\n"]))
  details(seen)[1].split('"').get(1) else panic("nothing is quoted")
}

test "a quote has a line's first 60 bytes, and cuts neither a character nor an escape" {
  start = "a".repeat(59)
  expect quoted(concat([start, [u8(0xe9)], each("", "z")])) == start + `\xe9`
  expect quoted(start + `\z`) == start + `\\`
  expect quoted(start + each("é", "\u{200f}", "😀")) == start
  expect quoted(start[2..] + "😀") == start[2..]
  expect quoted(start[3..] + "😀z") == start[3..] + "😀"
  expect quoted("\t".repeat(61)) == `\x09`.repeat(60)
}

test "a stage that failed is named, even with no problem in its records" {
  var seen = good_night()
  seen.runs[0].ending = :exited(3)
  seen.runs[1].ending = :killed(9)
  expect report_of(seen).count("FAILED") == 2
  expect details(seen) == ["validate exited with code 3.", "", "review was killed by signal 9."]
}

test "claims inside an unfinished stage are only counted" {
  var seen = good_night()
  seen.runs[2] = stage_run("A,door,60")
  seen.runs[2].reject.is_closed = false
  expect report_of(seen).contains("UNFINISHED")
  expect details(seen) == [
    "split exited successfully with an output still open:",
    "  unsettled: 2 claims had yet to come out in full",
  ]
}

test "a long list of problems says how many it leaves out" {
  var seen = good_night()
  seen.runs[2] = stage_run("")
  expect details(seen, max_problems: 1)[2..] == ["  and 1 more, which the saved report lists"]
  expect details(seen, max_problems: 2)[2..]
    == ["  missing: B (100 cents) went in and never came out"]
}

test "changes follow a stage's other problems, and count toward those that are printed" {
  var seen = watched_night()
  seen.runs[2] = stage_run("A,door,60,Bob A,paint,40,Ann,,P1", reject: "oops")
  expect details(seen, watching_pipeline()) == [
    "split exited successfully:",
    "  missing: B (100 cents) went in and never came out",
    `  unreadable: "oops" in its reject pipe: expected CLAIM,ITEM,CENTS`,
    `  changed: payee of A "door" (60 cents) from "Ann" to "Bob"`,
    `  changed: policy of A "door" (60 cents) from "P1" to ""`,
  ]

  expect details(seen, watching_pipeline(), max_problems: 3)[4..]
    == ["  and 1 more, which the saved report lists"]
}

test "a changed value is shown whole, with a journey's escapes" {
  var seen = watched_night()
  long = "é".repeat(100)
  seen.runs[1].reject.bytes = concat(["C,,7,Cy,,\t\\", [u8(0xfc)], long, "\n"])
  expect details(seen, watching_pipeline())[1]
    == `  changed: policy of C (7 cents) from "" to "\x09\\\xfc` + long + `"`
}

test "a wrong share is given in full, even if it doesn't fit in 64 bits" {
  most = Int.max_value()
  seen = itemized_night("A,,0", "A,a,{most} A,b,{most} A,c,2", "A,d,-{most} A,e,-{most} A,f,-2")
  expect details(seen, itemizing_pipeline()) == [
    "Every stage balances, but:",
    "  wrong share: A (0 cents) has 18446744073709551616 cents in the batch",
  ]
}

test "no share is called wrong while a stage is to blame" {
  seen = itemized_night("A,,100 B,,7", "A,door,600", "A,deductible,-500")
  expect details(seen, itemizing_pipeline())
    == ["split exited successfully:", "  missing: B (7 cents) went in and never came out"]
}

// What the report says, if these records go into the splitting stage and these come out.
fn split_problems(entered: Str, left: Str) -> List<Text> {
  seen = Traffic { input: [], runs: [stage_run(entered), stage_run(""), stage_run(left)] }
  problems(audit.audit_stages(branching_pipeline(), seen)[2])
}

test "a split's total says when it leaves out the items that are doubled" {
  expect split_problems("A,,900", "A,paint,300 A,hood,300 A,paint,300") == [
    "doubled: an extra A \"paint\" (300 cents) came out",
    "bad split: the items of A add up to 600 cents without the extras, not 900",
  ]

  expect split_problems("A,,900", "A,paint,300 A,hood,300")
    == ["bad split: the items of A add up to 600 cents, not 900"]
}

test "a split's total counts the items that the stage only passed on" {
  expect split_problems("A,,100 A,door,60", "A,door,60 A,paint,30")
    == ["bad split: the items of A add up to 90 cents, not 160"]
}

// Few names and amounts, so that records often repeat, or come out as they went in.
type Part = whole | door | paint | hood
type Cents = Int where -1 <= it <= 3
data Piece { part: Part, cents: Cents }

fn written(pieces: [Piece]) -> Text {
  pieces
    .map(piece => "A,{if piece.part is :whole { "" } else { piece.part.name }},{piece.cents}")
    .join(" ")
}

fn number_after(words: Str, line: Str) -> Int {
  (line.cut_text(words).1 else "").cut(' ').0.to_int() else panic("no number in: {line}")
}

test "a total is the sum of all the items that came out, unless it says what it leaves out" (
  amount: Cents,
  kept: List<Piece>,
  made: List<Piece>,
) {
  left = kept + made
  lines = split_problems("A,,{amount} {written(kept)}", written(left))
  extras = lines.filter(line => line.starts_with("doubled:")).map(line => number_after("(", line))
  all_items = left.filter(piece => piece.part is not :whole).sum(piece => Int(piece.cents))
  for line in lines.filter(line => line.contains("add up to")) {
    expect line.contains(" cents without the extras, ") == not extras.is_empty()
    expect number_after("add up to ", line) == all_items - extras.sum()
    expect number_after("add up to ", line) != number_after(", not ", line)
  }
}
