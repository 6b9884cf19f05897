// Balances one claim across one stage: the records of it that went in, against those that came out
// of the main and reject pipes together.
import ./records { Record }

// A way in which one claim doesn't balance. Totals are 128 bits wide, so that no sum overflows.
pub type Fault =
  | missing(Record)
  | doubled(Record)
  | invented(Record)
  | altered(from: Record, to: Record)
  | bad_total(claimed: i128, itemized: i128)  // `itemized` leaves out only what's `doubled`.
  | forbidden_split
  | unsettled  // It hasn't all come out, but an output is still open.

pub spec fn cents_in(records: [Record]) -> Int { records.sum(record => record.cents) }

pub spec fn are_items(records: [Record]) -> Bool {
  every record in records { not record.is_whole() }
}

pub spec fn times_named(items: [Record], name: Text) -> Int {
  items.count(record => record.item == name)
}

pub spec fn names_fit(items: [Record], most: Int) -> Bool {
  every name: Text { times_named(items, name) <= most }
}

// One whole claim became items that have different names and add up to its amount.
pub spec fn is_exact_split(entered: [Record], left: [Record]) -> Bool {
  entered.size == 1
    and entered[0].is_whole()
    and left.size > 0
    and are_items(left)
    and cents_in(left) == entered[0].cents
    and names_fit(left, 1)
}

// The stage only reordered the records, or split the claim exactly and with permission.
pub spec fn is_allowed(entered: [Record], left: [Record], may_split: Bool) -> Bool {
  is_permutation(entered, left) or (may_split and is_exact_split(entered, left))
}

// The claim is in one piece, or all in items. Only an earlier stage's fault gives anything else.
pub spec fn is_intact(records: [Record]) -> Bool { records.size == 1 or are_items(records) }

// The claim didn't vanish, come from nowhere, or gain or lose a cent.
pub spec fn is_unharmed(entered: [Record], left: [Record]) -> Bool {
  (entered.size == 0) == (left.size == 0) and cents_in(entered) == cents_in(left)
}

// Nothing came out that could be this record, whether altered or split.
pub spec fn is_lost(record: Record, left: [Record]) -> Bool {
  every other in left { not record.is_whole() and other.item != record.item }
}

// Each record that was lost is called missing, nothing is called missing that all came out, and
// nothing is left unsettled.
pub spec fn names_losses(found: [Fault], entered: [Record], left: [Record]) -> Bool {
  (every record in entered {
    if is_lost(record, left) { found.has(:missing(record)) }
  })
    and every fault in found {
      fault is not :unsettled
        and if fault is :missing(record) { left.count_of(record) < entered.count_of(record) }
    }
}

spec fn cents_in_items(records: [Record]) -> Int {
  records.sum(record => if record.is_whole() { 0 } else { record.cents })
}

spec fn cents_in_extras(found: [Fault]) -> Int {
  found.sum(fault => if fault is :doubled(extra) { extra.cents } else { 0 })
}

// A bad split's total is of all the items that came out, apart from those that are called doubled.
pub spec fn has_true_totals(found: [Fault], left: [Record]) -> Bool {
  every fault in found {
    if fault is :bad_total(claimed, itemized) {
      itemized != claimed and itemized + cents_in_extras(found) == cents_in_items(left)
    }
  }
}

// Returns every way in which the stage mishandled the claim. A claim that an earlier stage had
// already damaged is judged as it arrived, so that the stages after the culprit aren't blamed.
pub fn faults(entered: [Record], left: [Record], may_split: Bool) -> List<Fault> {
  claim if is_allowed(entered, left, may_split) { result.is_empty() }
  claim if result.is_empty() and (is_intact(entered) or not may_split) {
    is_allowed(entered, left, may_split)
  }

  claim if result.is_empty() { is_unharmed(entered, left) }
  claim names_losses(result, entered, left)
  claim has_true_totals(result, left)

  gone = without(entered, left)
  added = without(left, entered)
  proof surpluses_explain_difference(entered, left, gone, added)
  proof surpluses_of_one_record(entered, left, gone, added)
  proof losses_are_gone(entered, left, gone, added)
  if looks_like_split(gone, added) {
    passed_on = entered.filter(record => not record.is_whole())
    prove is_permutation(entered + added, left + gone)
    prove cents_in_items(entered + added) == cents_in_items(left + gone)
    prove cents_in_items(gone) == 0
    prove cents_in_items(added) == cents_in(added)
    prove cents_in_items(entered) == cents_in(passed_on)
    prove cents_in(added) + cents_in(passed_on) == cents_in_items(left)
    split_faults(gone, added, passed_on, may_split)
  } else {
    copying_faults(entered, gone, added)
  }
}

spec fn is_surplus(rest: [Record], records: [Record], others: [Record]) -> Bool {
  every record: Record {
    rest.count_of(record) == max(records.count_of(record) - others.count_of(record), 0)
  }
}

// Returns what's left of `records` once each of `others` has taken one exact match away.
fn without(records: [Record], others: [Record]) -> List<Record> {
  claim is_surplus(result, records, others)

  var spare = Map<Record, Int>(), rest = List<Record>()
  for at, other in others {
    invariant every record: Record { (spare.get(record) else 0) == others[..at].count_of(record) }

    spare.increment(other)
  }

  for at, record in records {
    invariant every each: Record {
      (spare.get(each) else 0) == max(others.count_of(each) - records[..at].count_of(each), 0)
        and rest.count_of(each) == max(records[..at].count_of(each) - others.count_of(each), 0)
    }

    if edit spare.get(record) is some(count) and count > 0 { count -= 1 } else { rest.push(record) }
  }

  rest
}

fn looks_like_split(gone: [Record], added: [Record]) -> Bool {
  not gone.is_empty()
    and gone.all(record => record.is_whole())
    and not added.is_empty()
    and added.all(record => not record.is_whole())
}

// `passed_on` are items that came out as they went in. There are any, or more than one of `wholes`,
// only if the claim arrived doubled.
fn split_faults(
  wholes: [Record],
  items: [Record],
  passed_on: [Record],
  may_split: Bool,
) -> List<Fault> {
  claim result.is_empty()
    == (may_split and cents_in(items) == cents_in(wholes) and names_fit(items, wholes.size))
  claim every fault in result { fault is not :missing(_) | :unsettled }
  claim every fault in result {
    if fault is :bad_total(claimed, itemized) {
      itemized != claimed
        and itemized + cents_in_extras(result) == cents_in(items) + cents_in(passed_on)
    }
  }

  var found = List<Fault>(), seen = Map<Text, Int>(), itemized: i128 = 0
  if not may_split { found.push(:forbidden_split) }
  for at, item in items {
    invariant found.is_empty() == (may_split and names_fit(items[..at], wholes.size))
    invariant every fault in found { fault is not :missing(_) | :unsettled | :bad_total(_, _) }
    invariant itemized + cents_in_extras(found) == cents_in(items[..at])
    invariant if found.is_empty() {
      itemized == cents_in(items[..at])
        and every name: Text { (seen.get(name) else 0) == times_named(items[..at], name) }
    }

    // A repeated item is left out of the total, or it could make up for one that was lost.
    if (seen.get(item.item) else 0) >= wholes.size {
      found.push(:doubled(item))
    } else {
      seen.increment(item.item)
      itemized += item.cents
    }
  }

  claimed = wholes.sum(whole => i128(whole.cents))
  carried = passed_on.sum(item => i128(item.cents))
  if itemized != claimed {
    found.push(:bad_total(claimed + carried, itemized + carried))
  }

  found
}

// Explains each record that's gone or was added. One of each with the same name is an alteration.
fn copying_faults(entered: [Record], gone: [Record], added: [Record]) -> List<Fault> {
  claim result.is_empty() == (gone.is_empty() and added.is_empty())
  claim every record in gone {
    if every other in added { other.item != record.item } { result.has(:missing(record)) }
  }

  claim every fault in result {
    fault is not :unsettled | :bad_total(_, _) and if fault is :missing(record) { gone.has(record) }
  }

  known_items = Set.of(entered.map(record => record.item))
  var found = List<Fault>(), unexplained = gone.group_by(record => record.item)
  for at, record in added {
    invariant found.size == at
    invariant at > 0 or gone.is_empty() or (unexplained.get(gone[0].item) else []).size > 0
    invariant not gone.is_empty() or unexplained.is_empty()
    invariant every fault in found { fault is not :missing(_) | :unsettled | :bad_total(_, _) }
    invariant every _, lost in unexplained {
      every each in lost { gone.has(each) }
    }

    invariant every each in gone {
      if every other in added { other.item != each.item } {
        (unexplained.get(each.item) else []).has(each)
      }
    }

    if edit unexplained.get(record.item) is some(originals) and originals.pop() is some(original) {
      found.push(:altered(original, record))
    } else if known_items.has(record.item) or known_items.has("") {
      found.push(:doubled(record))
    } else {
      found.push(:invented(record))
    }
  }

  found + all_missing(unexplained.values())
}

fn all_missing(groups: [List<Record>]) -> List<Fault> {
  claim every lost in groups {
    every record in lost { result.has(:missing(record)) }
  }

  claim every fault in result {
    fault is :missing(record) and any lost in groups { lost.has(record) }
  }

  groups.flat_map(lost => lost.map(record => Fault.missing(record)))
}

// What went in, plus what was added, is a reordering of what came out, plus what's gone.
proof fn surpluses_explain_difference(
  entered: [Record],
  left: [Record],
  gone: [Record],
  added: [Record],
) {
  require is_surplus(gone, entered, left), is_surplus(added, left, entered)
  claim is_permutation(entered, left) == (gone.size == 0 and added.size == 0)
  claim cents_in(entered) + cents_in(added) == cents_in(left) + cents_in(gone)
  claim entered.size + added.size == left.size + gone.size
  claim every record in gone { entered.has(record) }
  claim every record in added { left.has(record) }

  prove is_permutation(entered + added, left + gone)

  if gone.size > 0 { count_of_positive(gone, gone[0]) }
}

// If the only record that went in is gone, then everything that came out was added.
proof fn surpluses_of_one_record(
  entered: [Record],
  left: [Record],
  gone: [Record],
  added: [Record],
) {
  require is_surplus(gone, entered, left), is_surplus(added, left, entered)
  claim if entered.size == 1 and (gone.size > 0 or not left.has(entered[0])) {
    gone == entered
      and added.size == left.size
      and are_items(added) == are_items(left)
      and names_fit(added, 1) == names_fit(left, 1)
  }

  if entered.size == 1 and (gone.size > 0 or not left.has(entered[0])) {
    prove is_permutation(gone, entered)
    prove is_permutation(added, left)
  }
}

proof fn losses_are_gone(entered: [Record], left: [Record], gone: [Record], added: [Record]) {
  require is_surplus(gone, entered, left), is_surplus(added, left, entered)
  claim every record in entered {
    if is_lost(record, left) { gone.has(record) }
  }

  claim every record in gone { left.count_of(record) < entered.count_of(record) }
}
