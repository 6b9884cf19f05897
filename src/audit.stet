// Judges each stage of a run, and decides whether the batch may be released.
part proofs/audit, proofs/comments, proofs/watched

import ./bad_lines { new_bad_lines }
import ./balance { are_items, has_true_totals, is_allowed }
import ./changes { Change, described, differences_across, leads_to, sources_of }
import ./comments { CommentRule, is_comment_number, without_comments }
import ./fields { value_at }
import ./ledger { Discrepancies, calls_losses_missing, calls_nothing_missing, is_fair, of_claim }
import ./lines { ends_at_line_end, lines_in }
import ./pipeline { Destination, Field, Pipe, Pipeline, Stage, are_in_order, pipes_to }
import ./records { BadLine, Contents, Record, record_in, records_in, unreadable_in }
import ./shares { WrongShare, has_right_share, lists_wrong_shares }
import ./traffic { Ending, Overrun, StageRun, Traffic, can_be_followed, carried_by, routed_to }

// For people to read. No decision rests on these, since errors can cancel out in a total.
pub data Totals { records: Int, cents: i128 }

fn totals(counted: [Record]) -> Totals {
  Totals { records: counted.size, cents: counted.sum(each => i128(each.cents)) }
}

pub data StageAudit {
  entered: Totals,
  passed: Totals,
  rejected: Totals,
  discrepancies: Discrepancies,
  forbidden_rejects: List<Record>,
  bad_main_lines: List<BadLine>,
  bad_reject_lines: List<BadLine>,
  forbidden_changes: List<Change>,
  ending: Ending,
  outputs_closed: Bool,
  overrun: Overrun?,
}

pub fn StageAudit.is_clean(self) -> Bool {
  @ending is :exited(0)
    and @outputs_closed
    and @discrepancies.is_empty()
    and @forbidden_rejects.is_empty()
    and @bad_main_lines.is_empty()
    and @bad_reject_lines.is_empty()
    and @forbidden_changes.is_empty()
}

// The stage exited with 0, closed both outputs, and rejected nothing unless it may.
spec fn ended_well(stage: Stage, run: StageRun, rejected: [Record]) -> Bool {
  run.ending is :exited(0)
    and run.main.is_closed
    and run.reject.is_closed
    and (stage.may_reject or rejected.size == 0)
}

spec fn balances(entered: [Record], left: [Record], may_split: Bool) -> Bool {
  every number: Text {
    is_fair(false, of_claim(entered, number), of_claim(left, number), may_split)
  }
}

spec fn is_all_allowed(entered: [Record], left: [Record], may_split: Bool) -> Bool {
  every number: Text {
    is_allowed(of_claim(entered, number), of_claim(left, number), may_split)
  }
}

// The watched fields that the stage may not change.
spec fn locked_for(stage: Stage, watched: [Field]) -> [Field] {
  watched.filter(field => not stage.may_change.has(field.name))
}

// The records that a stage answers for. It couldn't pass on one that would be its own comment.
spec fn owed_by(stage: Stage, sent: [u8], input: [u8]) -> [Record] {
  records_in(sent)
    .filter(record => not (stage.may_comment and is_comment_number(record.number, input)))
}

// `found` is clean only if the stage ended well, balances and made no bad line or forbidden change,
// and is always clean if the stage kept to what it's allowed. It has exactly the bad lines and
// forbidden changes that the stage made. It calls a lost claim missing once both outputs have
// closed, and nothing missing before.
spec fn is_just(
  found: StageAudit,
  stage: Stage,
  watched: [Field],
  sent: [u8],
  run: StageRun,
  input: [u8],
) -> Bool {
  entered = owed_by(stage, sent, input)
  rejected = records_in(run.reject.bytes)
  left = records_in(run.main.bytes) + rejected
  bad_main = new_bad_lines(sent, run.main.bytes)
  bad_reject = new_bad_lines(sent, run.reject.bytes)
  forbidden = differences_across(locked_for(stage, watched), sent, run)
  behaved = ended_well(stage, run, rejected)
    and bad_main.size == 0
    and bad_reject.size == 0
    and forbidden.size == 0
  is_right = if found.is_clean() {
    behaved and balances(entered, left, stage.may_split)
  } else {
    not behaved or not is_all_allowed(entered, left, stage.may_split)
  }

  is_right
    and found.bad_main_lines.map(line => line.bytes) == bad_main
    and found.bad_reject_lines.map(line => line.bytes) == bad_reject
    and described(found.forbidden_changes) == forbidden
    and (every number, faults in found.discrepancies {
      has_true_totals(faults, of_claim(left, number))
    })
    and if run.main.is_closed and run.reject.is_closed {
      calls_losses_missing(found.discrepancies, entered, left)
    } else {
      calls_nothing_missing(found.discrepancies)
    }
}

fn audit_stage(
  stage: Stage,
  watched: [Field],
  sent: [u8],
  run: StageRun,
  comment_rule: CommentRule,
) -> StageAudit {
  proved require are_in_order(watched)
  claim is_just(result, stage, watched, sent, run, comment_rule.input)

  locked = watched.filter(field => not stage.may_change.has(field.name))
  forbidden_changes = changes.made(locked, sent, run)
  var received = records.parse(sent)
  received.records.retain(
    record => not (stage.may_comment and comment_rule.takes_for_comment(record.number))
  )
  main = records.parse(run.main.bytes)
  reject = records.parse(run.reject.bytes)
  left = main.records + reject.records
  bad_main_lines = bad_lines.made(main.bad_lines, received.bad_lines)
  bad_reject_lines = bad_lines.made(reject.bad_lines, received.bad_lines)
  prove bad_main_lines.map(line => line.bytes) == new_bad_lines(sent, run.main.bytes)
  prove bad_reject_lines.map(line => line.bytes) == new_bad_lines(sent, run.reject.bytes)
  StageAudit {
    entered: totals(received.records),
    passed: totals(main.records),
    rejected: totals(reject.records),
    discrepancies: ledger.discrepancies(
      received.records,
      left,
      stage.may_split,
      run.outputs_closed(),
    ),
    forbidden_rejects: if stage.may_reject { [] } else { reject.records },
    bad_main_lines,
    bad_reject_lines,
    forbidden_changes,
    ending: run.ending,
    outputs_closed: run.outputs_closed(),
    overrun: run.overrun,
  }
}

pub fn audit_stages(plan: Pipeline, seen: Traffic) -> List<StageAudit> {
  claim result.size == plan.stages.size
  claim every at, found in result {
    is_just(
      found,
      plan.stages[at],
      plan.watched,
      routed_to(:stage(at), plan, seen),
      seen.runs[at],
      seen.input,
    )
  }

  comment_rule = CommentRule.of(seen.input)
  List.filled_by(plan.stages.size, at => {
    audit_stage(
      plan.stages[at],
      plan.watched,
      seen.sent_to(:stage(at), plan),
      seen.runs[at],
      comment_rule,
    )
  })
}

// Only `audit` makes one of these, and nothing else can be released.
pub check Cleared { pub batch: List<u8>, pub rejects: List<u8> }

pub type Audit {
  pub readonly stages: List<StageAudit>,
  pub readonly wrong_shares: List<WrongShare> = [],
  pub readonly cleared: Cleared?,
}

pub fn audit(plan: Pipeline, seen: Traffic) -> Audit {
  proved require seen.runs.size == plan.stages.size and can_be_followed(seen.input)
  claim identical(result.stages, audit_stages(plan, seen))
  claim (result.cleared is not none)
    == (result.wrong_shares.is_empty() and every stage in result.stages { stage.is_clean() })

  // Shares are only looked at when no stage is to blame.
  claim if every stage in result.stages { stage.is_clean() } {
    lists_wrong_shares(
      result.wrong_shares,
      records_in(seen.input),
      records_in(routed_to(:batch, plan, seen)),
    )
  } else {
    result.wrong_shares.is_empty()
  }

  claim if result.cleared is some(cleared) {
    cleared.batch == routed_to(:batch, plan, seen)
      and cleared.rejects == routed_to(:rejects, plan, seen)
  }

  // A line that isn't a record holds the batch, whichever pipe it's in.
  claim if result.cleared is not none {
    every pipe: Pipe { unreadable_in(carried_by(pipe, seen)).size == 0 }
  }

  // Between them, the batch and the rejects have each claim of the input once, to the cent.
  claim if result.cleared is some(cleared) {
    is_delivered(seen.input, cleared.batch, cleared.rejects)
  }

  // The batch never pays more than was claimed, and never charges someone who was owed.
  claim if result.cleared is some(cleared) {
    every whole in records_in(seen.input) { has_right_share(whole, records_in(cleared.batch)) }
  }

  // Nobody is paid in another's place, unless a stage that handled the claim was trusted to do so.
  claim if result.cleared is some(cleared) {
    every field in plan.watched {
      keeps_values(cleared.batch, field, plan, seen)
        and keeps_values(cleared.rejects, field, plan, seen)
    }
  }

  stages = audit_stages(plan, seen)
  if not stages.all(stage => stage.is_clean()) { return Audit { stages, cleared: none } }

  prove every at in 0..plan.stages.size { accounts_for_all_owed(at, plan, seen) }
  proof nothing_is_excused(plan, seen, plan.stages.size)
  proof no_bad_lines(plan, seen, plan.stages.size)
  proof run_balances(plan, seen)
  prove every at in 0..plan.stages.size { keeps_locked_fields(at, plan, seen) }
  proof run_keeps_values(plan, seen)

  batch = seen.sent_to(:batch, plan)
  rejects = seen.sent_to(:rejects, plan)
  claims = records.parse(seen.input).records
  paid = records.parse(batch)
  wrong_shares = shares.wrong_shares(claims, paid.records)

  // This is proved from the stages' balances, but checked again on the very bytes that go out.
  if not balances_end_to_end(claims, paid, records.parse(rejects)) {
    prove false  // So a run whose stages are all clean doesn't end here.
    panic("every stage balances, but the run as a whole doesn't")
  }

  if not wrong_shares.is_empty() { return Audit { stages, wrong_shares, cleared: none } }
  Audit { stages, cleared: Cleared { batch, rejects } }
}

// The batch and the rejects have only records. Each claim of the input is there as it went in, or
// as items that add up to it, and there's no other.
spec fn is_delivered(input: [u8], batch: [u8], rejects: [u8]) -> Bool {
  unreadable_in(batch).size == 0
    and unreadable_in(rejects).size == 0
    and is_all_allowed(records_in(input), records_in(batch) + records_in(rejects), true)
}

// Each record has its claim's value from the input, unless it or its whole claim went through a
// stage that may change the field.
spec fn keeps_values(bytes: [u8], field: Field, plan: Pipeline, seen: Traffic) -> Bool {
  every line in lines_in(bytes) { keeps_value(line, field, plan, seen) }
}

spec fn keeps_value(line: [u8], field: Field, plan: Pipeline, seen: Traffic) -> Bool {
  opaque
  record = record_in(line) else return true
  (any original in lines_in(seen.input) {
    record_in(original) is some(whole)
      and whole.number == record.number
      and value_at(original, field.position) == value_at(line, field.position)
  })
    or any at, stage in plan.stages {
      stage.may_change.has(field.name) and went_through(record, at, plan, seen)
    }
}

spec fn went_through(record: Record, at: Int, plan: Pipeline, seen: Traffic) -> Bool {
  any earlier in records_in(routed_to(:stage(at), plan, seen)) { leads_to(earlier, record) }
}

fn balances_end_to_end(claims: [Record], take paid: Contents, take refused: Contents) -> Bool {
  spec left = (old paid).records + (old refused).records
  spec is_readable = (old paid).bad_lines.size == 0 and (old refused).bad_lines.size == 0
  claim if result { balances(claims, left, true) }
  claim if is_readable and is_all_allowed(claims, left, true) { result }

  paid.bad_lines.is_empty()
    and refused.bad_lines.is_empty()
    and ledger.discrepancies(claims, paid.records + refused.records, true, true).is_empty()
}
