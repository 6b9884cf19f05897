// From each stage to the run as a whole. The proofs take the stages in order, which works because a
// pipe only leads onward.
part of audit

// What it takes for a stage to be clean, as far as its lines go.
spec fn is_sound(at: Int, plan: Pipeline, seen: Traffic) -> Bool {
  run = seen.runs.get(at) else return false
  sent = routed_to(:stage(at), plan, seen)
  new_bad_lines(sent, run.main.bytes).size == 0 and new_bad_lines(sent, run.reject.bytes).size == 0
}

// What the input and the first `count` stages sent to `place`.
spec fn sent_so_far(place: Destination, plan: Pipeline, seen: Traffic, count: Size) -> [u8] {
  pipes_to(place, plan.stages, count).flat_map(pipe => carried_by(pipe, seen))
}

spec fn bytes_if(is_wanted: Bool, bytes: [u8]) -> [u8] {
  if is_wanted { bytes } else { [] }
}

proof fn stage_adds_bytes(place: Destination, plan: Pipeline, seen: Traffic, at: Size) {
  require at < plan.stages.size, seen.runs.size == plan.stages.size
  claim sent_so_far(place, plan, seen, at + 1)
    == sent_so_far(place, plan, seen, at)
      + bytes_if(plan.stages[at].main_to == place, seen.runs[at].main.bytes)
      + bytes_if(plan.stages[at].reject_to == place, seen.runs[at].reject.bytes)
}

proof fn lines_are_whole(place: Destination, plan: Pipeline, seen: Traffic, count: Size) {
  require count <= plan.stages.size, seen.runs.size == plan.stages.size

  spec sent = sent_so_far(place, plan, seen, count)
  claim sent.size == 0 or sent[sent.size - 1] == '\n'

  if count > 0 {
    lines_are_whole(place, plan, seen, count - 1)
    stage_adds_bytes(place, plan, seen, count - 1)
  }
}

proof fn stage_adds_lines(place: Destination, plan: Pipeline, seen: Traffic, at: Size) {
  require at < plan.stages.size, seen.runs.size == plan.stages.size

  spec earlier = sent_so_far(place, plan, seen, at)
  spec main = bytes_if(plan.stages[at].main_to == place, seen.runs[at].main.bytes)
  spec reject = bytes_if(plan.stages[at].reject_to == place, seen.runs[at].reject.bytes)
  spec all = sent_so_far(place, plan, seen, at + 1)
  claim records_in(all) == records_in(earlier) + records_in(main) + records_in(reject)
  claim unreadable_in(all) == unreadable_in(earlier) + unreadable_in(main) + unreadable_in(reject)

  stage_adds_bytes(place, plan, seen, at)
  lines_are_whole(place, plan, seen, at)
  records.lines_join(earlier, main)
  records.lines_join(earlier + main, reject)
}

proof fn only_earlier_stages_feed(at: Size, plan: Pipeline, count: Size) {
  require at <= count <= plan.stages.size
  claim pipes_to(:stage(at), plan.stages, count) == pipes_to(:stage(at), plan.stages, at)

  if count > at { only_earlier_stages_feed(at, plan, count - 1) }
}

proof fn no_bad_lines(plan: Pipeline, seen: Traffic, count: Size) {
  require count <= plan.stages.size, seen.runs.size == plan.stages.size
  require every at in 0..count { is_sound(at, plan, seen) }
  claim if unreadable_in(seen.input).size == 0 {
    (every place: Destination {
      unreadable_in(sent_so_far(place, plan, seen, count)).size == 0
    })
      and every run in seen.runs[..count] {
        unreadable_in(run.main.bytes).size == 0 and unreadable_in(run.reject.bytes).size == 0
      }
  }

  records.lines_join([], [])
  if count > 0 and unreadable_in(seen.input).size == 0 {
    at = count - 1
    no_bad_lines(plan, seen, at)
    only_earlier_stages_feed(at, plan, plan.stages.size)
    prove routed_to(:stage(at), plan, seen) == sent_so_far(:stage(at), plan, seen, at)
    prove unreadable_in(seen.runs[at].main.bytes).size == 0
    prove unreadable_in(seen.runs[at].reject.bytes).size == 0
    prove every place: Destination {
      unreadable_in(sent_so_far(place, plan, seen, count)).size == 0
    } by {
      stage_adds_lines(place, plan, seen, at)
    }
  }
}
