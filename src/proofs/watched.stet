// Why a watched value survives a run in which no stage is blamed. Changes are only looked for in a
// record with exactly one source, so the heart of it is that in such a run every record has one.
part of audit

spec fn keeps_locked_fields(at: Int, plan: Pipeline, seen: Traffic) -> Bool {
  stage = plan.stages.get(at) else return false
  run = seen.runs.get(at) else return false
  sent = routed_to(:stage(at), plan, seen)
  differences_across(locked_for(stage, plan.watched), sent, run).size == 0
}

spec fn source_count(record: Record, entered: [Record]) -> Int {
  entered.count(earlier => leads_to(earlier, record))
}

// `entered` is what a stage got of a claim that's undamaged, and `rest` is elsewhere.
proof fn undamaged_claim_has_one_source(
  record: Record,
  original: [Record],
  entered: [Record],
  left: [Record],
  rest: [Record],
  may_split: Bool,
) {
  require original.size <= 1, is_allowed(original, entered + rest, true)
  require is_fair(false, entered, left, may_split), left.has(record)
  require every earlier in entered { earlier.number == record.number }
  claim source_count(record, entered) == 1

  if is_permutation(original, entered + rest) {
    // The claim is still whole, and is the source of whatever came out.
    prove entered.size == 1
  } else {
    // It's in items with different names, which the stage could only pass on.
    prove is_permutation(entered, left)
    prove source_count(record, entered) == balance.times_named(entered, record.item)
  }
}

proof fn sources_are_records(record: Record, lines: [List<u8>]) {
  claim sources_of(record, lines).size
    == source_count(record, of_claim(lines.filter_map(line => record_in(line)), record.number))

  if lines.size > 0 { sources_are_records(record, lines[..lines.size - 1]) }
}

proof fn has_one_source(record: Record, at: Size, plan: Pipeline, seen: Traffic) {
  require at < plan.stages.size, seen.runs.size == plan.stages.size, can_be_followed(seen.input)
  require every each in 0..plan.stages.size { accounts_for_all_sent(each, plan, seen) }
  require (records_in(seen.runs[at].main.bytes) + records_in(seen.runs[at].reject.bytes)).has(
    record
  )
  claim sources_of(record, lines_in(routed_to(:stage(at), plan, seen))).size == 1

  number = record.number
  run = seen.runs[at]
  sent = routed_to(:stage(at), plan, seen)
  original = claim_in(seen.input, number)
  entered = arrived(number, :stage(at), plan, seen, at)
  left = of_claim(records_in(run.main.bytes) + records_in(run.reject.bytes), number)
  rest = under_way(number, at + 1, plan, seen, at)
  numbers_differ(records_in(seen.input), number)
  claim_is_kept(number, plan, seen, at)
  under_way_divides(number, at, plan, seen, at)
  order_is_ignored(original, under_way(number, at, plan, seen, at), entered + rest)
  only_earlier_stages_feed(at, plan, plan.stages.size)
  undamaged_claim_has_one_source(record, original, entered, left, rest, plan.stages[at].may_split)
  records.records_are_lines(sent)
  sources_are_records(record, lines_in(sent))
}

// What explains a source's value explains the same value in a record that came from it.
proof fn value_is_inherited(source: [u8], line: [u8], field: Field, plan: Pipeline, seen: Traffic) {
  require record_in(source) is some(earlier)
    and record_in(line) is some(record)
    and leads_to(earlier, record)
  require value_at(source, field.position) == value_at(line, field.position)
  require keeps_value(source, field, plan, seen)
  claim keeps_value(line, field, plan, seen)
}

proof fn stage_keeps_value(line: [u8], field: Field, at: Size, plan: Pipeline, seen: Traffic) {
  require at < plan.stages.size, seen.runs.size == plan.stages.size, can_be_followed(seen.input)
  require every each in 0..plan.stages.size { accounts_for_all_sent(each, plan, seen) }
  require keeps_locked_fields(at, plan, seen), plan.watched.has(field)
  require keeps_values(routed_to(:stage(at), plan, seen), field, plan, seen)
  require (lines_in(seen.runs[at].main.bytes) + lines_in(seen.runs[at].reject.bytes)).has(line)
  claim keeps_value(line, field, plan, seen)

  if record_in(line) is some(record) {
    run = seen.runs[at]
    sent = routed_to(:stage(at), plan, seen)
    has_one_source(record, at, plan, seen)
    source = sources_of(record, lines_in(sent))[0]
    prove lines_in(sent).has(source)
    if plan.stages[at].may_change.has(field.name) {
      // The source went through this stage, which explains any value.
      prove went_through(record, at, plan, seen)
    } else {
      changes.no_change_means_same_values(
        locked_for(plan.stages[at], plan.watched),
        sent,
        run,
        line,
        field,
      )
      value_is_inherited(source, line, field, plan, seen)
    }
  }
}

proof fn values_are_kept(field: Field, plan: Pipeline, seen: Traffic, count: Size) {
  require count <= plan.stages.size, seen.runs.size == plan.stages.size
  require can_be_followed(seen.input), plan.watched.has(field)
  require every at in 0..plan.stages.size { accounts_for_all_sent(at, plan, seen) }
  require every at in 0..plan.stages.size { keeps_locked_fields(at, plan, seen) }
  claim every place: Destination {
    keeps_values(sent_so_far(place, plan, seen, count), field, plan, seen)
  }

  records.records_join([], [])
  if count == 0 {
    prove keeps_values(seen.input, field, plan, seen)
  } else {
    at = count - 1
    run = seen.runs[at]
    values_are_kept(field, plan, seen, at)
    only_earlier_stages_feed(at, plan, plan.stages.size)
    prove every line in lines_in(run.main.bytes) + lines_in(run.reject.bytes) {
      keeps_value(line, field, plan, seen)
    } by {
      stage_keeps_value(line, field, at, plan, seen)
    }

    prove every place: Destination {
      keeps_values(sent_so_far(place, plan, seen, count), field, plan, seen)
    } by {
      stage_adds_lines(place, plan, seen, at)
    }
  }
}

proof fn run_keeps_values(plan: Pipeline, seen: Traffic) {
  require seen.runs.size == plan.stages.size, can_be_followed(seen.input)
  require every at in 0..plan.stages.size { accounts_for_all_sent(at, plan, seen) }
  require every at in 0..plan.stages.size { keeps_locked_fields(at, plan, seen) }
  claim every field in plan.watched {
    keeps_values(routed_to(:batch, plan, seen), field, plan, seen)
      and keeps_values(routed_to(:rejects, plan, seen), field, plan, seen)
  } by {
    values_are_kept(field, plan, seen, plan.stages.size)
  }
}
