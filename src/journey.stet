// One claim's way through a run.
import unicode
import ./audit
import ./pipeline { Destination, Pipeline }
import ./records
import ./report
import ./run_folder { Release }
import ./traffic { Traffic }

// The lines of a tape that begin with this claim number, even if the rest can't be read.
pub fn lines_about(number: Str, tape: [u8]) -> List<u8> {
  var kept = List<u8>()
  for raw_line in tape.split('\n') {
    line = records.line_of(raw_line)
    if not line.is_empty() and line.cut(',').0 == number.bytes {
      kept.extend(concat([raw_line, "\n"]))
    }
  }

  kept
}

// `seen` has only the lines about one claim. Returns none if there are none.
pub fn text(plan: Pipeline, seen: Traffic, release: Release) -> Text? {
  hops = hops_of(plan, seen)
  if hops.is_empty() { return none }
  var out = unicode.format_table([["pipe", "to", "record"]] + hops, [])

  // Claims are balanced one at a time, so these are the same problems that the run's report has.
  for at, stage in audit.audit_stages(plan, seen) {
    problems = report.problems(stage)
    if not problems.is_empty() {
      out.add(report.section(plan.stages[at].name, stage, problems))
    }
  }

  out.add("\n{cents_in(:batch, plan, seen)} cents reached the batch, ")
  out.add("and {cents_in(:rejects, plan, seen)} the rejects. ")
  out.add("{release_text(release)}\n")
  out
}

table release_text(release: Release) -> Str {
  :released     => "The batch was released."
  :not_released => "The batch was NOT released."
  :unknown      => "It isn't known whether the batch was released."
}

fn hops_of(plan: Pipeline, seen: Traffic) -> List<List<Text>> {
  var hops = List<List<Text>>()
  for pipe in plan.pipes() {
    for raw_line in seen.bytes_in(pipe).split('\n') {
      line = records.line_of(raw_line)
      if line.is_empty() { continue }
      hops.push([plan.pipe_name(pipe), plan.place_name(plan.end_of(pipe)), line.utf8_lossy()])
    }
  }

  hops
}

fn cents_in(place: Destination, plan: Pipeline, seen: Traffic) -> i128 {
  records.parse(seen.sent_to(place, plan)).records.sum(record => i128(record.cents))
}
