// Balances all the claims that went through a stage. Each claim number is balanced by itself, and
// never as part of a count or a total, so a lost claim and a duplicated one can't cancel out.
import ./balance { Fault, has_true_totals, is_allowed, is_intact, is_unharmed, names_losses }
import ./records { Record }

// The claims that don't balance, by number.
pub type Discrepancies = Map<Text, List<Fault>>

pub spec fn of_claim(records: [Record], number: Text) -> [Record] {
  records.filter(record => record.number == number)
}

pub spec fn calls_nothing_missing(found: Discrepancies) -> Bool {
  every _, faults in found {
    every fault in faults { fault is not :missing(_) | :bad_total(_, _) }
  }
}

pub spec fn calls_losses_missing(found: Discrepancies, entered: [Record], left: [Record]) -> Bool {
  every number: Text {
    names_losses(found.get(number) else [], of_claim(entered, number), of_claim(left, number))
  }
}

pub fn discrepancies(
  entered: [Record],
  left: [Record],
  may_split: Bool,
  outputs_closed: Bool,
) -> Discrepancies {
  claim every number: Text {
    is_fair(result.has(number), of_claim(entered, number), of_claim(left, number), may_split)
  }

  // Nothing is called missing, or short of its total, while more of it could still come out.
  claim outputs_closed or calls_nothing_missing(result)

  // Once no more can come out, what was lost is called missing, and nothing is unsettled.
  claim if outputs_closed { calls_losses_missing(result, entered, left) }

  claim every number, faults in result { has_true_totals(faults, of_claim(left, number)) }

  before = entered.group_by(record => record.number)
  after = left.group_by(record => record.number)
  prove every number: Text { (before.get(number) else []) == of_claim(entered, number) }
  prove every number: Text { (after.get(number) else []) == of_claim(left, number) }

  var found = Discrepancies()
  for number, records in before {
    invariant every each: Text {
      if before.has(each) and not _rest.has(each) {
        is_fair(found.has(each), of_claim(entered, each), of_claim(left, each), may_split)
      } else {
        not found.has(each)
      }
    }

    invariant every each: Text {
      if outputs_closed and before.has(each) and not _rest.has(each) {
        names_losses(found.get(each) else [], of_claim(entered, each), of_claim(left, each))
      }
    }

    invariant every each, listed in found { has_true_totals(listed, of_claim(left, each)) }

    faults = faults_so_far(records, after.get(number) else [], may_split, outputs_closed)
    if not faults.is_empty() { found[number] = faults }
  }

  for number, records in after {
    invariant every each: Text {
      if before.has(each) or (after.has(each) and not _rest.has(each)) {
        is_fair(found.has(each), of_claim(entered, each), of_claim(left, each), may_split)
      } else {
        not found.has(each)
      }
    }

    invariant every each: Text {
      if outputs_closed {
        names_losses(found.get(each) else [], of_claim(entered, each), of_claim(left, each))
      }
    }

    invariant every each, listed in found { has_true_totals(listed, of_claim(left, each)) }

    if not before.has(number) {
      found[number] = faults_so_far([], records, may_split, outputs_closed)
    }
  }

  found
}

// Whether it's right that a claim with these records is listed as a discrepancy, or that it isn't.
pub spec fn is_fair(is_listed: Bool, entered: [Record], left: [Record], may_split: Bool) -> Bool {
  if is_listed {
    not is_allowed(entered, left, may_split)
  } else {
    is_unharmed(entered, left)
      and (is_allowed(entered, left, may_split) or (may_split and not is_intact(entered)))
  }
}

fn faults_so_far(
  entered: [Record],
  left: [Record],
  may_split: Bool,
  outputs_closed: Bool,
) -> List<Fault> {
  claim is_fair(not result.is_empty(), entered, left, may_split)
  claim outputs_closed or every fault in result { fault is not :missing(_) | :bad_total(_, _) }
  claim if outputs_closed { names_losses(result, entered, left) }
  claim has_true_totals(result, left)

  balance.faults(entered, left, may_split).map(fault => {
    if not outputs_closed and fault is :missing(_) | :bad_total(_, _) { :unsettled } else { fault }
  })
}
