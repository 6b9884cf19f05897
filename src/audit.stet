// Judges each stage of a run, and decides whether the batch may be released.
import ./ledger { Discrepancies, is_fair, of_claim }
import ./pipeline { Pipeline, Stage }
import ./records { BadLine, Contents, Record }
import ./traffic { Ending, StageRun, Traffic }

// For people to read. No decision rests on these, since errors can cancel out in a total.
pub data Totals { records: Int, cents: i128 }

fn totals(contents: Contents) -> Totals {
  Totals { records: contents.records.size, cents: contents.records.sum(each => i128(each.cents)) }
}

pub data StageAudit {
  entered: Totals,
  passed: Totals,
  rejected: Totals,
  discrepancies: Discrepancies,
  forbidden_rejects: List<Record>,
  bad_main_lines: List<BadLine>,
  bad_reject_lines: List<BadLine>,
  ending: Ending,
  outputs_closed: Bool,
}

pub fn StageAudit.is_clean(self) -> Bool {
  @ending is :exited(0)
    and @outputs_closed
    and @discrepancies.is_empty()
    and @forbidden_rejects.is_empty()
    and @bad_main_lines.is_empty()
    and @bad_reject_lines.is_empty()
}

// What has to be true of each stage for the batch to be released.
spec fn has_behaved(stage: Stage, received: Contents, main: Contents, reject: Contents) -> Bool {
  (stage.may_reject or reject.records.size == 0) and every number: Text {
    is_fair(
      false,
      of_claim(received.records, number),
      of_claim(main.records + reject.records, number),
      stage.may_split,
    )
  }
}

fn audit_stage(stage: Stage, sent: [u8], run: StageRun) -> StageAudit {
  received = records.parse(sent)
  main = records.parse(run.main.bytes)
  reject = records.parse(run.reject.bytes)
  left = main.records + reject.records

  // A bad line is blamed on the stage that made it, and not on those that passed it along.
  inherited = Set.of(received.bad_lines.map(line => line.bytes))
  StageAudit {
    entered: totals(received),
    passed: totals(main),
    rejected: totals(reject),
    discrepancies: ledger.discrepancies(
      received.records,
      left,
      stage.may_split,
      run.outputs_closed(),
    ),
    forbidden_rejects: if stage.may_reject { [] } else { reject.records },
    bad_main_lines: main.bad_lines.filter(line => not inherited.has(line.bytes)),
    bad_reject_lines: reject.bad_lines.filter(line => not inherited.has(line.bytes)),
    ending: run.ending,
    outputs_closed: run.outputs_closed(),
  }
}

pub fn audit_stages(plan: Pipeline, seen: Traffic) -> List<StageAudit> {
  List.filled_by(plan.stages.size, at => {
    audit_stage(plan.stages[at], seen.sent_to(:stage(at), plan), seen.runs[at])
  })
}

// Only `audit` makes one of these, and nothing else can be released.
pub check Cleared { pub batch: List<u8>, pub rejects: List<u8> }

pub type Audit { pub readonly stages: List<StageAudit>, pub readonly cleared: Cleared? }

pub fn audit(plan: Pipeline, seen: Traffic) -> Audit {
  stages = audit_stages(plan, seen)
  if not stages.all(stage => stage.is_clean()) { return Audit { stages, cleared: none } }

  // This follows from the stages' balances, but it's checked again on the very bytes that go out.
  batch = seen.sent_to(:batch, plan)
  rejects = seen.sent_to(:rejects, plan)
  if not balances_end_to_end(seen.input, batch, rejects) {
    panic("every stage balances, but the run as a whole doesn't")
  }

  Audit { stages, cleared: Cleared { batch, rejects } }
}

fn balances_end_to_end(input: [u8], batch: [u8], rejects: [u8]) -> Bool {
  paid = records.parse(batch)
  refused = records.parse(rejects)
  paid.bad_lines.is_empty()
    and refused.bad_lines.is_empty()
    and ledger.discrepancies(
      records.parse(input).records,
      paid.records + refused.records,
      true,
      true,
    ).is_empty()
}
