// Balances one claim across one stage: the records of it that went in, against those that came out
// of the main and reject pipes together.
import ./records { Record }

// A way in which one claim doesn't balance. Totals are 128 bits wide, so that no sum overflows.
pub type Fault =
  | missing(Record)
  | doubled(Record)
  | invented(Record)
  | altered(from: Record, to: Record)
  | bad_total(claimed: i128, itemized: i128)
  | forbidden_split

pub spec fn cents_in(records: [Record]) -> Int { records.sum(record => record.cents) }

pub spec fn are_items(records: [Record]) -> Bool {
  every record in records { not record.is_whole() }
}

// One whole claim became items that have different names and add up to its amount.
pub spec fn is_exact_split(entered: [Record], left: [Record]) -> Bool {
  entered.size == 1
    and entered[0].is_whole()
    and left.size > 0
    and are_items(left)
    and cents_in(left) == entered[0].cents
    and every name: Text { left.count(record => record.item == name) <= 1 }
}

// Returns every way in which the stage mishandled the claim. A claim that an earlier stage had
// already damaged is judged as it arrived, so that the stages after the culprit aren't blamed.
pub fn faults(entered: [Record], left: [Record], may_split: Bool) -> List<Fault> {
  // A stage that only reorders records, or splits a claim exactly with permission, isn't blamed.
  claim if is_permutation(entered, left) { result.is_empty() }
  claim if may_split and is_exact_split(entered, left) { result.is_empty() }

  // Nothing else gets through. (Several records with a whole one among them can only come from an
  // earlier stage's fault.)
  claim if result.is_empty() and (not may_split or are_items(entered)) {
    is_permutation(entered, left)
  }

  claim if result.is_empty() and entered.size == 1 {
    is_permutation(entered, left) or is_exact_split(entered, left)
  }

  // However it arrived, the claim doesn't vanish, come from nowhere, or gain or lose a cent.
  claim if result.is_empty() { entered.is_empty() == left.is_empty() }
  claim if result.is_empty() { cents_in(entered) == cents_in(left) }

  gone = without(entered, left)
  added = without(left, entered)
  if looks_like_split(gone, added) {
    split_faults(gone, added, may_split)
  } else {
    copying_faults(entered, gone, added)
  }
}

// Returns what's left of `records` once each of `others` has taken one exact match away.
fn without(records: [Record], others: [Record]) -> List<Record> {
  claim every record: Record {
    result.count_of(record) == max(records.count_of(record) - others.count_of(record), 0)
  }

  var spare = Map<Record, Int>(), rest = List<Record>()
  for other in others { spare.increment(other) }
  for record in records {
    if edit spare.get(record) is some(count) and count > 0 { count -= 1 } else { rest.push(record) }
  }

  rest
}

fn looks_like_split(gone: [Record], added: [Record]) -> Bool {
  not gone.is_empty()
    and gone.all(record => record.is_whole())
    and not added.is_empty()
    and added.all(record => not record.is_whole())
}

// There's more than one of `wholes` only if the claim arrived doubled.
fn split_faults(wholes: [Record], items: [Record], may_split: Bool) -> List<Fault> {
  var found = List<Fault>(), seen = Map<Text, Int>(), itemized: i128 = 0
  if not may_split { found.push(:forbidden_split) }
  for item in items {
    // A repeated item is left out of the total, or it could make up for one that was lost.
    if (seen.get(item.item) else 0) >= wholes.size {
      found.push(:doubled(item))
    } else {
      seen.increment(item.item)
      itemized += item.cents
    }
  }

  claimed = wholes.sum(whole => i128(whole.cents))
  if itemized != claimed { found.push(:bad_total(claimed, itemized)) }
  found
}

// Explains each record that's gone or was added. One of each with the same name is an alteration.
fn copying_faults(entered: [Record], gone: [Record], added: [Record]) -> List<Fault> {
  claim result.is_empty() == (gone.is_empty() and added.is_empty())

  known_items = Set.of(entered.map(record => record.item))
  var found = List<Fault>(), unexplained = gone.group_by(record => record.item)
  for record in added {
    if edit unexplained.get(record.item) is some(originals) and originals.pop() is some(original) {
      found.push(:altered(original, record))
    } else if known_items.has(record.item) or known_items.has("") {
      found.push(:doubled(record))
    } else {
      found.push(:invented(record))
    }
  }

  for _, lost in unexplained {
    for record in lost { found.push(:missing(record)) }
  }

  found
}
