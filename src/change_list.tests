import random
import ./audit
import ./samples { stage_run, tape, watched_night, watching_pipeline }

test "a change is listed where it was made, and not where it was passed on" {
  expect text(watching_pipeline(), watched_night(), :released) == """
    review changed payee of B (100 cents) from "Bob" to "Lee"
    1 allowed and 0 not allowed. The batch was released.

    """
}

test "the last line is there even if nothing changed" {
  expect text(
    watching_pipeline(),
    Traffic { input: [], runs: List.filled(3, stage_run("")) },
    :unknown,
  ) == "0 allowed and 0 not allowed. It isn't known whether the batch was released.\n"
}

// A model of a whole night. The stages balance, and write down each change as they make it, so the
// right answer is known without comparing anything.
type Value = Int where 0 <= it <= 2
data Edit { payee: Value?, policy: Value? }
data Visit { edits: [Edit; 2], is_diverted: Bool }  // A diverted claim is rejected, or else split.
data Line { id: Int, item: Text, cents: Int, payee: Value, policy: Value, is_rejected: Bool }

fn written(lines: [Line]) -> Text {
  lines.map(line => "C{line.id},{line.item},{line.cents},{line.payee},x,{line.policy}").join(" ")
}

fn handle(stage: Str, line: Line, visit: Visit) -> List<Line> {
  if stage != "split" { return [Line { ..line, is_rejected: visit.is_diverted }] }
  whole = Line { ..line, is_rejected: false }
  if not visit.is_diverted { return [whole] }
  [Line { ..whole, item: "parts", cents: 70 }, Line { ..whole, item: "labor", cents: 30 }]
}

// Makes the edit, and returns the lines that the list should have for it.
fn make_edit(stage: Str, edit line: Line, wanted: Edit) -> List<Text> {
  item = if line.item == "" { "" } else { " \"{line.item}\"" }
  subject = "C{line.id}{item} ({line.cents} cents)"
  var diary = List<Text>()
  if wanted.payee is some(payee) and payee != line.payee {
    remark = if stage == "review" { "" } else { " (not allowed)" }
    diary.push("{stage} changed payee of {subject} from \"{line.payee}\" to \"{payee}\"{remark}")
    line.payee = payee
  }

  if wanted.policy is some(policy) and policy != line.policy {
    values = "from \"{line.policy}\" to \"{policy}\""
    diary.push("{stage} changed policy of {subject} {values} (not allowed)")
    line.policy = policy
  }

  diary
}

test "the list has the changes that were made, and just the stages that lacked permission are blamed" (
  claims: List<[Visit; 3]>,
  seed: u32,
) {
  plan = watching_pipeline()
  input = List.filled_by(claims.size, id => {
    Line { id, item: "", cents: 100, payee: 0, policy: 0, is_rejected: false }
  })

  var rng = random.new(seed), diary = List<Text>()
  var seen = Traffic { input: tape(written(input)).bytes, runs: [] }
  var waiting: List<List<Line>> = [input, [], []]
  for at, stage in plan.stages {
    var out = waiting[at].flat_map(line => handle(stage.name, line, claims[line.id][at]))
    rng.shuffle(edit out)
    out.sort_by(line => line.is_rejected)
    for edit line in out {
      wanted = claims[line.id][at].edits[if line.item == "labor" { 1 } else { 0 }]
      diary.append(make_edit(stage.name, edit line, wanted))
    }

    main = out.filter(line => not line.is_rejected)
    reject = out.filter(line => line.is_rejected)
    seen.runs.push(stage_run(written(main), written(reject)))
    if at == 0 { waiting[1].extend(reject) }
    if at < 2 { waiting[2].extend(main) }
  }

  faults = diary.filter(line => line.ends_with("(not allowed)"))
  counts = "{diary.size - faults.size} allowed and {faults.size} not allowed."
  expect text(plan, seen, :not_released)
    == (diary + ["{counts} The batch was NOT released.\n"]).join("\n")

  outcome = audit.audit(plan, seen)
  expect (outcome.cleared is not none) == faults.is_empty()
  for at, stage in plan.stages {
    expect report.problems(outcome.stages[at]) == faults.filter_map(line => {
      "changed: {(try line.strip_prefix("{stage.name} changed ")).trim_suffix(" (not allowed)")}"
    })
  }
}
