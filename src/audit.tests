import ./samples { branching_pipeline, good_night, stage_run, tape }

// The names of the stages that are blamed. The batch has to be cleared exactly when there are none.
fn blamed(seen: Traffic) -> List<Text> {
  plan = branching_pipeline()
  result = audit(plan, seen)
  var names = List<Text>()
  for at, stage in result.stages {
    if not stage.is_clean() { names.push(plan.stages[at].name) }
  }

  expect (result.cleared is not none) == names.is_empty()
  names
}

test "a run that balances is cleared, with the lines as the last stages wrote them" {
  cleared = audit(branching_pipeline(), good_night()).cleared else panic("it wasn't cleared")
  expect cleared.batch == tape("A,door,60 B,glass,100 A,paint,40").bytes
  expect cleared.rejects == tape("C,,7,lapsed").bytes
}

test "a stage that fails holds the batch, even if its records balance" {
  var seen = good_night()
  seen.runs[1].ending = each(Ending.exited(1), Ending.killed(9), Ending.stopped)
  expect blamed(seen) == ["review"]
}

test "an output that never closed holds the batch, even if its records balance" {
  var seen = good_night()
  if each(true, false) {
    seen.runs[0].main.is_closed = false
  } else {
    seen.runs[0].reject.is_closed = false
  }

  expect blamed(seen) == ["validate"]
}

test "a claim isn't missing while the reject pipe is open, though the main pipe has closed" {
  var seen = good_night()
  seen.runs[1].reject = traffic.Tape { is_closed: false }
  expect audit(branching_pipeline(), seen).stages[1].discrepancies["C"] == [:unsettled]
}

test "a claim that goes down both pipes is blamed on that stage alone" {
  var seen = good_night()
  seen.runs[0] = stage_run("A,,100 B,,100", reject: "B,,100 C,,7")
  seen.runs[2] = stage_run("A,all,100 B,glass,100 B,glass,100")
  expect blamed(seen) == ["validate"]
}

test "a later stage that undoes the damage doesn't clear the batch" {
  var seen = good_night()
  seen.runs[0].main = tape(each("A,,100 A,,100", "A,,99", ""))
  expect blamed(seen) == ["validate", "split"]
}

test "rejecting takes permission" {
  var seen = good_night()
  seen.runs[2] = stage_run("A,door,60 A,paint,40", reject: "B,,100")
  expect blamed(seen) == ["split"]
}

test "a line that isn't a record is blamed on the stage that made it" {
  var seen = good_night()
  seen.runs[0].reject.bytes.extend("debug\n")
  seen.runs[1].reject.bytes.extend("debug\n")
  expect blamed(seen) == ["validate"]
}
