// One claim's way through a run.
part proofs/journey

import unicode
import ./audit
import ./escapes
import ./ledger { of_claim }
import ./lines {
  ends_at_line_end, line_of, lines_among, lines_in, lines_join, split_lines, without_return,
}
import ./pipeline { Destination, Pipe, Pipeline, pipes_of }
import ./records { record_in, records_in }
import ./report
import ./run_folder { Release }
import ./traffic { Traffic, carried_by }

spec fn is_about(number: Str, line: [u8]) -> Bool { line.parts(',')[0] == number.bytes }

spec fn lines_with(number: Str, lines: [List<u8>]) -> [List<u8>] {
  lines.filter(line => is_about(number, line))
}

// The lines of a tape that begin with this claim number, even if the rest can't be read.
pub fn lines_about(number: Str, tape: [u8]) -> List<u8> {
  claim lines_in(result) == lines_with(number, lines_in(tape))

  // So the journey's audit sees just the records of this claim that the run's audit saw.
  claim records_in(result) == of_claim(records_in(tape), number)

  var kept = List<u8>()
  spec var done: List<List<u8>> = []
  for raw_line in tape.split('\n') {
    invariant done + _rest.remaining() == tape.parts('\n')

    // `kept` has the claim's lines so far, and ends where another can be added.
    invariant lines_in(kept) == lines_with(number, lines_among(done)) and ends_at_line_end(kept)

    proof one_more_line(number, kept, done, raw_line)
    spec done += [raw_line]
    line = line_of(raw_line)
    prove is_about(number, line) == (line.cut(',').0 == number.bytes)
    if not line.is_empty() and line.cut(',').0 == number.bytes {
      kept.extend(concat([raw_line, "\n"]))
    }
  }

  proof records_follow_lines(number, lines_in(tape))
  kept
}

// `seen` has only the lines about one claim. Returns none if there are none.
pub fn text(plan: Pipeline, seen: Traffic, release: Release) -> Text? {
  claim (result is none) == hops_of(plan, seen).is_empty()
  claim if result is some(printed) { printed.starts_with(hop_table(plan, hops_of(plan, seen))) }

  hops = hops_of(plan, seen)
  if hops.is_empty() { return none }
  var out = hop_table(plan, hops)

  // Claims are balanced one at a time, so these are the same problems that the run's report has.
  for at, stage in audit.audit_stages(plan, seen) {
    problems = report.problems(stage)
    if not problems.is_empty() {
      out.add(report.section(plan.stages[at].name, stage, problems))
    }
  }

  out.add("\n{cents_in(:batch, plan, seen)} cents reached the batch, ")
  out.add("and {cents_in(:rejects, plan, seen)} the rejects. ")
  out.add("{release_text(release)}\n")
  out
}

pub table release_text(release: Release) -> Str {
  :released     => "The batch was released."
  :not_released => "The batch was NOT released."
  :unknown      => "It isn't known whether the batch was released."
}

data Hop { pipe: Pipe, line: List<u8> }

fn hops_of(plan: Pipeline, seen: Traffic) -> List<Hop> {
  // Every line of every pipe is there, once and unchanged, in the order of the pipeline.
  claim result.map(hop => (hop.pipe, hop.line)) == pipes_of(plan.stages.size)
    .flat_map(pipe => lines_in(carried_by(pipe, seen)).map(line => (pipe, line)))

  var hops = List<Hop>()
  for pipe in plan.pipes() { hops.append(hops_in(pipe, seen.bytes_in(pipe))) }
  hops
}

fn hops_in(pipe: Pipe, tape: [u8]) -> List<Hop> {
  claim result.map(hop => (hop.pipe, hop.line)) == lines_in(tape).map(line => (pipe, line))

  split_lines(tape).map(line => Hop { pipe, line })
}

fn hop_table(plan: Pipeline, hops: [Hop]) -> Text {
  rows: List<List<Text>> = hops.map(hop => [
    plan.pipe_name(hop.pipe),
    plan.place_name(plan.end_of(hop.pipe)),
    escapes.text(hop.line),
  ])
  unicode.format_table([["pipe", "to", "record"]] + rows, [])
}

fn cents_in(place: Destination, plan: Pipeline, seen: Traffic) -> i128 {
  records.parse(seen.sent_to(place, plan)).records.sum(record => i128(record.cents))
}
