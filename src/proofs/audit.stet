// From each stage to the run as a whole. The proofs take the stages in order, which works because a
// pipe only leads onward.
part of audit

// The stage balances against `entered`, and made no bad line.
spec fn accounts_for(entered: [Record], at: Int, plan: Pipeline, seen: Traffic) -> Bool {
  stage = plan.stages.get(at) else return false
  run = seen.runs.get(at) else return false
  sent = routed_to(:stage(at), plan, seen)
  left = records_in(run.main.bytes) + records_in(run.reject.bytes)
  balances(entered, left, stage.may_split)
    and new_bad_lines(sent, run.main.bytes).size == 0
    and new_bad_lines(sent, run.reject.bytes).size == 0
}

// The proofs about a whole run need this of each stage.
spec fn accounts_for_all_sent(at: Int, plan: Pipeline, seen: Traffic) -> Bool {
  accounts_for(records_in(routed_to(:stage(at), plan, seen)), at, plan, seen)
}

// A stage only needs this to be clean. It leaves out the records that would be its own comments.
spec fn accounts_for_all_owed(at: Int, plan: Pipeline, seen: Traffic) -> Bool {
  stage = plan.stages.get(at) else return false
  accounts_for(owed_by(stage, routed_to(:stage(at), plan, seen), seen.input), at, plan, seen)
}

// What the input and the first `count` stages sent to `place`.
spec fn sent_so_far(place: Destination, plan: Pipeline, seen: Traffic, count: Size) -> [u8] {
  pipes_to(place, plan.stages, count).flat_map(pipe => carried_by(pipe, seen))
}

spec fn bytes_if(is_wanted: Bool, bytes: [u8]) -> [u8] {
  if is_wanted { bytes } else { [] }
}

proof fn stage_adds_bytes(place: Destination, plan: Pipeline, seen: Traffic, at: Size) {
  require at < plan.stages.size, seen.runs.size == plan.stages.size
  claim sent_so_far(place, plan, seen, at + 1)
    == sent_so_far(place, plan, seen, at)
      + bytes_if(plan.stages[at].main_to == place, seen.runs[at].main.bytes)
      + bytes_if(plan.stages[at].reject_to == place, seen.runs[at].reject.bytes)
}

proof fn no_line_is_unfinished(place: Destination, plan: Pipeline, seen: Traffic, count: Size) {
  require count <= plan.stages.size, seen.runs.size == plan.stages.size
  claim ends_at_line_end(sent_so_far(place, plan, seen, count))

  if count > 0 { no_line_is_unfinished(place, plan, seen, count - 1) }
}

proof fn stage_adds_lines(place: Destination, plan: Pipeline, seen: Traffic, at: Size) {
  require at < plan.stages.size, seen.runs.size == plan.stages.size

  spec earlier = sent_so_far(place, plan, seen, at)
  spec main = bytes_if(plan.stages[at].main_to == place, seen.runs[at].main.bytes)
  spec reject = bytes_if(plan.stages[at].reject_to == place, seen.runs[at].reject.bytes)
  spec all = sent_so_far(place, plan, seen, at + 1)
  claim lines_in(all) == lines_in(earlier) + lines_in(main) + lines_in(reject)
  claim records_in(all) == records_in(earlier) + records_in(main) + records_in(reject)
  claim unreadable_in(all) == unreadable_in(earlier) + unreadable_in(main) + unreadable_in(reject)

  stage_adds_bytes(place, plan, seen, at)
  no_line_is_unfinished(place, plan, seen, at)
  records.records_join(earlier, main)
  records.records_join(earlier + main, reject)
}

proof fn only_earlier_stages_feed(at: Size, plan: Pipeline, count: Size) {
  require at <= count <= plan.stages.size
  claim pipes_to(:stage(at), plan.stages, count) == pipes_to(:stage(at), plan.stages, at)

  if count > at { only_earlier_stages_feed(at, plan, count - 1) }
}

proof fn no_bad_lines(plan: Pipeline, seen: Traffic, count: Size) {
  require count <= plan.stages.size, seen.runs.size == plan.stages.size
  require every at in 0..count { accounts_for_all_sent(at, plan, seen) }
  claim if unreadable_in(seen.input).size == 0 {
    (every place: Destination {
      unreadable_in(sent_so_far(place, plan, seen, count)).size == 0
    })
      and every run in seen.runs[..count] {
        unreadable_in(run.main.bytes).size == 0 and unreadable_in(run.reject.bytes).size == 0
      }
  }

  records.records_join([], [])
  if count > 0 and unreadable_in(seen.input).size == 0 {
    at = count - 1
    no_bad_lines(plan, seen, at)
    only_earlier_stages_feed(at, plan, plan.stages.size)
    prove routed_to(:stage(at), plan, seen) == sent_so_far(:stage(at), plan, seen, at)
    prove unreadable_in(seen.runs[at].main.bytes).size == 0
    prove unreadable_in(seen.runs[at].reject.bytes).size == 0
    prove every place: Destination {
      unreadable_in(sent_so_far(place, plan, seen, count)).size == 0
    } by {
      stage_adds_lines(place, plan, seen, at)
    }
  }
}

spec fn claim_in(bytes: [u8], number: Text) -> [Record] { of_claim(records_in(bytes), number) }

spec fn is_from(place: Destination, first: Int) -> Bool {
  if place is :stage(at) { at >= first } else { true }
}

// The records of one claim that the input and the first `count` stages sent to stage `first`, or
// further on.
spec fn under_way(
  number: Text,
  first: Int,
  plan: Pipeline,
  seen: Traffic,
  count: Size,
) -> [Record] {
  if count == 0 {
    return if first <= 0 { claim_in(seen.input, number) } else { [] }
  }

  stage = plan.stages.get(count - 1) else return []
  run = seen.runs.get(count - 1) else return []
  under_way(number, first, plan, seen, count - 1)
    + (if is_from(stage.main_to, first) { claim_in(run.main.bytes, number) } else { [] })
    + (if is_from(stage.reject_to, first) { claim_in(run.reject.bytes, number) } else { [] })
}

spec fn arrived(
  number: Text,
  place: Destination,
  plan: Pipeline,
  seen: Traffic,
  count: Size,
) -> [Record] {
  claim_in(sent_so_far(place, plan, seen, count), number)
}

proof fn stage_adds_records(
  number: Text,
  place: Destination,
  plan: Pipeline,
  seen: Traffic,
  at: Size,
) {
  require at < plan.stages.size, seen.runs.size == plan.stages.size
  claim arrived(number, place, plan, seen, at + 1)
    == arrived(number, place, plan, seen, at)
      + (if plan.stages[at].main_to == place {
        claim_in(seen.runs[at].main.bytes, number)
      } else {
        []
      })
      + (if plan.stages[at].reject_to == place {
        claim_in(seen.runs[at].reject.bytes, number)
      } else {
        []
      })

  records.records_join([], [])
  stage_adds_lines(place, plan, seen, at)
}

// What's under way is for the next stage, or for a later place.
proof fn under_way_divides(number: Text, next: Size, plan: Pipeline, seen: Traffic, count: Size) {
  require count <= plan.stages.size, seen.runs.size == plan.stages.size
  claim is_permutation(
    under_way(number, next, plan, seen, count),
    arrived(number, :stage(next), plan, seen, count)
      + under_way(number, next + 1, plan, seen, count),
  )

  records.records_join([], [])
  if count > 0 {
    under_way_divides(number, next, plan, seen, count - 1)
    stage_adds_records(number, :stage(next), plan, seen, count - 1)
  }
}

// After the last stage, it's in the batch or the rejects.
proof fn under_way_ends(number: Text, plan: Pipeline, seen: Traffic, count: Size) {
  require count <= plan.stages.size, seen.runs.size == plan.stages.size
  claim is_permutation(
    under_way(number, plan.stages.size, plan, seen, count),
    arrived(number, :batch, plan, seen, count) + arrived(number, :rejects, plan, seen, count),
  )

  records.records_join([], [])
  if count > 0 {
    under_way_ends(number, plan, seen, count - 1)
    stage_adds_records(number, :batch, plan, seen, count - 1)
    stage_adds_records(number, :rejects, plan, seen, count - 1)
  }
}

proof fn order_is_ignored(original: [Record], before: [Record], after: [Record]) {
  require is_allowed(original, before, true), is_permutation(before, after)
  claim is_allowed(original, after, true)
}

// A stage that balances what it got of a claim leaves the whole of it accounted for.
proof fn stage_keeps_claim(
  original: [Record],
  entered: [Record],
  left: [Record],
  rest: [Record],
  may_split: Bool,
) {
  require original.size <= 1, is_allowed(original, entered + rest, true)
  require is_fair(false, entered, left, may_split)
  claim is_allowed(original, rest + left, true)

  if is_permutation(entered, left) {
    order_is_ignored(original, entered + rest, rest + left)
  } else if is_permutation(original, entered + rest) {
    prove entered.size == 1 and rest.size == 0
    prove original == entered
  } else {
    prove are_items(entered)
  }
}

proof fn claim_is_kept(number: Text, plan: Pipeline, seen: Traffic, count: Size) {
  require count <= plan.stages.size, seen.runs.size == plan.stages.size
  require every at in 0..count { accounts_for_all_sent(at, plan, seen) }
  require claim_in(seen.input, number).size <= 1
  claim is_allowed(claim_in(seen.input, number), under_way(number, count, plan, seen, count), true)

  if count > 0 {
    at = count - 1
    run = seen.runs[at]
    original = claim_in(seen.input, number)
    entered = arrived(number, :stage(at), plan, seen, at)
    left = claim_in(run.main.bytes, number) + claim_in(run.reject.bytes, number)
    rest = under_way(number, count, plan, seen, at)
    claim_is_kept(number, plan, seen, at)
    under_way_divides(number, at, plan, seen, at)
    order_is_ignored(original, under_way(number, at, plan, seen, at), entered + rest)
    only_earlier_stages_feed(at, plan, plan.stages.size)
    prove routed_to(:stage(at), plan, seen) == sent_so_far(:stage(at), plan, seen, at)
    prove accounts_for_all_sent(at, plan, seen)
    prove left == of_claim(records_in(run.main.bytes) + records_in(run.reject.bytes), number)
    stage_keeps_claim(original, entered, left, rest, plan.stages[at].may_split)
  }
}

proof fn numbers_differ(claims: [Record], number: Text) {
  require every j in 0..claims.size {
    every i in 0..j { claims[i].number != claims[j].number }
  }

  claim of_claim(claims, number).size <= 1
}

// After stages that account for all they were sent, only the input's claims are under way.
proof fn only_claims_arrive(number: Text, at: Size, plan: Pipeline, seen: Traffic) {
  require at < plan.stages.size, seen.runs.size == plan.stages.size
  require every each in 0..at { accounts_for_all_sent(each, plan, seen) }
  require not comments.is_claim_of(seen.input, number)
  claim claim_in(routed_to(:stage(at), plan, seen), number).size == 0

  prove claim_in(seen.input, number).size == 0

  claim_is_kept(number, plan, seen, at)
  under_way_divides(number, at, plan, seen, at)
  only_earlier_stages_feed(at, plan, plan.stages.size)
}

// So where no stage is blamed, each answers for all that it was sent.
proof fn nothing_is_excused(plan: Pipeline, seen: Traffic, count: Size) {
  require count <= plan.stages.size, seen.runs.size == plan.stages.size
  require every at in 0..count { accounts_for_all_owed(at, plan, seen) }
  claim every at in 0..count { accounts_for_all_sent(at, plan, seen) }

  if count > 0 {
    at = count - 1
    sent = routed_to(:stage(at), plan, seen)
    nothing_is_excused(plan, seen, at)
    prove every record in records_in(sent) { comments.is_claim_of(seen.input, record.number) } by {
      if not comments.is_claim_of(seen.input, record.number) {
        only_claims_arrive(record.number, at, plan, seen)
      }
    }

    prove owed_by(plan.stages[at], sent, seen.input) == records_in(sent)
  }
}

proof fn run_balances(plan: Pipeline, seen: Traffic) {
  require seen.runs.size == plan.stages.size, can_be_followed(seen.input)
  require every at in 0..plan.stages.size { accounts_for_all_sent(at, plan, seen) }

  spec batch = routed_to(:batch, plan, seen)
  spec rejects = routed_to(:rejects, plan, seen)
  claim is_delivered(seen.input, batch, rejects)

  count = plan.stages.size
  no_bad_lines(plan, seen, count)
  prove every number: Text {
    is_allowed(
      claim_in(seen.input, number),
      of_claim(records_in(batch) + records_in(rejects), number),
      true,
    )
  } by {
    numbers_differ(records_in(seen.input), number)
    claim_is_kept(number, plan, seen, count)
    under_way_ends(number, plan, seen, count)
    order_is_ignored(
      claim_in(seen.input, number),
      under_way(number, count, plan, seen, count),
      claim_in(batch, number) + claim_in(rejects, number),
    )
  }
}
