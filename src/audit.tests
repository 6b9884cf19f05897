import random
import tasks
import ./samples {
  branching_pipeline, good_night, itemized_night, itemizing_pipeline, stage_run, tape,
  watched_night, watching_pipeline,
}

// The names of the stages that are blamed. The batch has to be cleared exactly when there are none.
fn blamed(seen: Traffic, plan: Pipeline = branching_pipeline()) -> List<Text> {
  result = audit(plan, seen)
  var names = List<Text>()
  for at, stage in result.stages {
    if not stage.is_clean() { names.push(plan.stages[at].name) }
  }

  expect (result.cleared is not none) == names.is_empty()
  names
}

test "a run that balances is cleared, with the lines as the last stages wrote them" {
  cleared = audit(branching_pipeline(), good_night()).cleared else panic("it wasn't cleared")
  expect cleared.batch == tape("A,door,60 B,glass,100 A,paint,40").bytes
  expect cleared.rejects == tape("C,,7,lapsed").bytes
}

test "a stage that fails holds the batch, even if its records balance" {
  var seen = good_night()
  seen.runs[1].ending = each(Ending.exited(1), Ending.killed(9), Ending.stopped)
  expect blamed(seen) == ["review"]
}

test "an output that never closed holds the batch, even if its records balance" {
  var seen = good_night()
  if each(true, false) {
    seen.runs[0].main.is_closed = false
  } else {
    seen.runs[0].reject.is_closed = false
  }

  expect blamed(seen) == ["validate"]
}

test "a claim isn't missing while the reject pipe is open, though the main pipe has closed" {
  var seen = good_night()
  seen.runs[1].reject = traffic.Tape { is_closed: false }
  expect audit(branching_pipeline(), seen).stages[1].discrepancies["C"] == [:unsettled]
}

test "a claim that goes down both pipes is blamed on that stage alone" {
  var seen = good_night()
  seen.runs[0] = stage_run("A,,100 B,,100", reject: "B,,100 C,,7")
  seen.runs[2] = stage_run("A,all,100 B,glass,100 B,glass,100")
  expect blamed(seen) == ["validate"]
}

test "a later stage that undoes the damage doesn't clear the batch" {
  var seen = good_night()
  seen.runs[0].main = tape(each("A,,100 A,,100", "A,,99", ""))
  expect blamed(seen) == ["validate", "split"]
}

test "rejecting takes permission" {
  var seen = good_night()
  seen.runs[2] = stage_run("A,door,60 A,paint,40", reject: "B,,100")
  expect blamed(seen) == ["split"]
}

test "a line that isn't a record is blamed on the stage that made it" {
  var seen = good_night()
  seen.runs[0].reject.bytes.extend("debug\n")
  seen.runs[1].reject.bytes.extend("debug\n")
  expect blamed(seen) == ["validate"]
}

test "a stage isn't blamed for another's bad line because it added a field to it" {
  var seen = good_night()
  seen.runs[0] = stage_run("A,,100", reject: "C,,7,lapsed B,,1.00,late")
  seen.runs[1] = stage_run("B,,1.00,late,approved", reject: "C,,7,lapsed")
  seen.runs[2] = stage_run("A,,100 B,,1.00,late,approved")
  expect blamed(seen) == ["validate"]
}

test "a line that isn't a record holds the batch from any pipe, though the next stage drops it" {
  var seen = good_night()
  at = each(0..3)
  edit run = seen.runs[at]
  edit pipe = if each(true, false) { run.main } else { run.reject }
  pipe.bytes.extend(each("debug\n", " \n", "\r\r\n", "Z,,1,\"open\n"))
  expect blamed(seen) == [branching_pipeline().stages[at].name]
}

test "a stage is blamed for a bad line that wasn't sent to it, though another made the same" {
  var seen = good_night()
  seen.runs[0].main.bytes.extend("debug\n")
  seen.runs[1].main.bytes.extend("debug\n")
  seen.runs[2].main.bytes.extend("debug\n")
  expect blamed(seen) == ["validate", "review"]
}

// Lines that aren't records, without their further fields, and each with one of its own changed.
table Garbled | text: Str          | changed: Str {
  dollars     | "Z,,1.00"          | "Z,,1.001"
  spaced      | "Z 1,door,5"       | "Z 1,hood,5"
  header      | "claim,item,cents" | "number,item,cents"
  two_fields  | "Z,5"              | "Z,,5x"
  remark      | "debug"            | "debugging"
}

table Note   | text: Str {
  nothing    | ""
  empty      | ","
  word       | ",approved"
  several    | ",late,ok"
  open_quote | `,"late`
}

test "a later stage answers for a bad line's first three fields, and not for the others" {
  line = each(Garbled.all)
  is_changed = each(false, true)
  first_note = if line.text.count(",") == 2 { each(Note.all).text } else { "" }
  var seen = good_night()
  seen.runs[0].reject.bytes.extend("{line.text}{first_note}\n")
  seen.runs[1].reject.bytes.extend(
    "{if is_changed { line.changed } else { line.text }}{each(Note.all).text}\n"
  )
  expect blamed(seen) == if is_changed { ["validate", "review"] } else { ["validate"] }
}

test "a stage is blamed if the fields that it adds make a record out of a bad line" {
  var seen = good_night()
  seen.runs[0].reject.bytes.extend("debug\n")
  seen.runs[1].reject.bytes.extend("debug,late,7\n")
  expect blamed(seen) == ["validate", "review"]
}

test "a change with permission is cleared, and passing it on is no fault" {
  expect blamed(watched_night(), watching_pipeline()) == []
}

test "permission is for one stage and one field" {
  var seen = watched_night()
  seen.runs[1].reject = tape("C,,7,Cy,lapsed,P3")
  expect blamed(seen, watching_pipeline()) == ["review"]

  seen = watched_night()
  seen.runs[0].reject = tape("C,,7,Di B,,100,Bob,,P2")
  expect blamed(seen, watching_pipeline()) == ["validate"]
}

test "changing a value back is a change" {
  var seen = watched_night()
  seen.runs[2].main = tape("A,,100,Ann,,P1 B,,100,Bob,,P2")
  expect blamed(seen, watching_pipeline()) == ["split"]
}

// A model of a whole night. The stages behave, apart from at most one slip, so the right answer is
// known without balancing anything.
data Claim { hundreds: i8, fails_validation: Bool, fails_review: Bool, is_split: Bool }
data Line { id: Int, item: Text, cents: Int, is_rejected: Bool = false }

type Slip = drop | double | alter | renumber | overwrite_next | send_both_ways | move_a_cent
type StageNumber = Int where 0 <= it <= 2
data Sabotage { stage: StageNumber, slip: Slip, line: u8 }

fn behave(stage: Int, line: Line, claims: [Claim]) -> List<Line> {
  fate = claims[line.id % claims.size]
  if stage == 0 { return [Line { ..line, is_rejected: fate.fails_validation }] }
  if stage == 1 { return [Line { ..line, is_rejected: fate.fails_review }] }
  if not fate.is_split { return [Line { ..line, is_rejected: false }] }
  [
    Line { id: line.id, item: "parts", cents: line.cents - 30 },
    Line { id: line.id, item: "labor", cents: 30 },
  ]
}

// Returns false if there weren't the lines to make this slip with.
fn sabotage(edit lines: List<Line>, how: Sabotage, claim_count: Int) -> Bool {
  if lines.is_empty() { return false }
  at = Int(how.line) % lines.size
  next = (at + 1) % lines.size
  match how.slip {
    :drop => { _ = lines.remove(at) }
    :double => lines.push(lines[at])
    :alter => lines[at].cents += 1
    :renumber => lines[at].id += claim_count
    :send_both_ways => lines.push(Line { ..lines[at], is_rejected: not lines[at].is_rejected })
    :overwrite_next => {
      if next == at { return false }
      lines[next] = lines[at]
    }
    :move_a_cent => {
      // A stage that splits is free to share a claim's amount among its items in any way.
      if lines[next].id == lines[at].id { return false }
      lines[at].cents -= 1
      lines[next].cents += 1
    }
  }

  true
}

fn written(lines: [Line]) -> Text {
  lines.map(line => "C{line.id},{line.item},{line.cents}").join(" ")
}

test "the stage that slipped is blamed, and no other, in any order" (
  claims: List<Claim>,
  plot: Sabotage?,
  seed: u32,
) {
  input =
    List.filled_by(claims.size, id => Line { id, item: "", cents: 100 * Int(claims[id].hundreds) })
  var rng = random.new(seed), culprits = List<Text>()
  var seen = Traffic { input: tape(written(input)).bytes, runs: [] }
  var waiting: List<List<Line>> = [input, [], []]
  for stage, name in ["validate", "review", "split"] {
    var out = waiting[stage].flat_map(line => behave(stage, line, claims))
    rng.shuffle(edit out)
    if plot is some(how) and how.stage == stage and sabotage(edit out, how, claims.size) {
      culprits.push(name)
    }

    main = out.filter(line => not line.is_rejected)
    reject = out.filter(line => line.is_rejected)
    seen.runs.push(stage_run(written(main), written(reject)))
    if stage == 0 { waiting[1].extend(reject) }
    if stage < 2 { waiting[2].extend(main) }
  }

  expect blamed(seen) == culprits
}

// A claim is for what its three items add up to. Small amounts often land on an end of the range.
type Cents = Int where -3 <= it <= 3
data Item { cents: Cents, is_rejected: Bool }

test "a night that balances is cleared exactly if no claim is overpaid or paid the wrong way" (
  claims: List<[Item; 3]>,
) {
  var input = "", passed = "", rejected = "", is_harmless = true
  for id, items in claims {
    for at, item in items {
      edit pipe = if item.is_rejected { rejected } else { passed }
      pipe.add("C{id},part{at},{item.cents} ")
    }

    claimed = items.sum(item => Int(item.cents))
    paid = items.sum(item => if item.is_rejected { 0 } else { Int(item.cents) })
    input.add("C{id},,{claimed} ")
    if paid.abs() > claimed.abs() or paid * claimed < 0 { is_harmless = false }
  }

  outcome = audit(itemizing_pipeline(), itemized_night(input, passed, rejected))
  expect outcome.stages.all(stage => stage.is_clean())
  expect (outcome.cleared is not none) == is_harmless
}

// How many stages are blamed. The test fails if finding out takes more than this much memory.
fn blamed_within(max_bytes: Int, plan: Pipeline, seen: Traffic) -> Int {
  tasks.isolated(limits: tasks.Limits { memory: max_bytes }, () => blamed(seen, plan).size)
}

// A run of the branching pipeline in which validate writes `line` and split passes it on.
fn night_of(count: Size, line: fn(Int) -> List<u8>) -> Traffic {
  var seen = Traffic { input: [], runs: List.filled(3, stage_run("")) }
  for number in 0..count {
    seen.input.extend("C{number},,45000\n")
    for at in [0, 2] {
      seen.runs[at].main.bytes.extend(concat([line(number), "\n"]))
    }
  }

  seen
}

test "unreadable lines take no more memory for having many empty fields" {
  filler = each("x", ",").repeat(70)
  seen = night_of(10_000, number => concat(["C{number},,450.00,Ann Smith", filler]))
  expect blamed_within(16_000_000, branching_pipeline(), seen) == 1
}

test "whatever a long line is made of, the audit's memory is in proportion to its bytes" {
  start = each("", ",", ",,", ",,450.00,", ",,45000,", ",,45000,Ann,,")
  filler = each("x", ",", "x,", `"`, `"",`, " ", "\r", "#", "é").repeat(10_000)
  seen = night_of(20, number => concat(["C{number}", start, filler]))
  plan = each(branching_pipeline(), watching_pipeline())
  expect blamed_within(12 * seen.runs[0].main.bytes.size, plan, seen) <= 1
}
