// Finds the watched values that a stage changed, by comparing each record that left it with its
// source.
import ./fields { value_at }
import ./lines { lines_in, split_lines }
import ./pipeline { Field, are_in_order }
import ./records { Record, record_in }
import ./traffic { StageRun }

// `record` is as it came out, and `field` is a watched field's name.
pub data Change { record: Record, field: Text, from: List<u8>, to: List<u8> }

// A Change, as claims describe it.
pub spec data Difference { record: Record, field: Text, from: List<u8>, to: List<u8> }

pub spec fn described(found: [Change]) -> [Difference] {
  found.map(each => Difference {
    record: each.record,
    field: each.field,
    from: each.from,
    to: each.to,
  })
}

// `earlier` is the same record, or its whole claim.
pub spec fn leads_to(earlier: Record, record: Record) -> Bool {
  earlier.number == record.number and (earlier.item == record.item or earlier.item == "")
}

pub spec fn sources_of(record: Record, sent: [List<u8>]) -> [List<u8>] {
  sent.filter(line => record_in(line) is some(earlier) and leads_to(earlier, record))
}

// How a line that left a stage differs from its source, if it has exactly one.
pub spec fn differences_in(line: [u8], watched: [Field], sent: [List<u8>]) -> [Difference] {
  record = record_in(line) else return []
  sources = sources_of(record, sent)
  if sources.size == 1 { differences_between(sources[0], line, record, watched) } else { [] }
}

pub spec fn differences_between(
  source: [u8],
  line: [u8],
  record: Record,
  watched: [Field],
) -> [Difference] {
  watched
    .filter(field => value_at(source, field.position) != value_at(line, field.position))
    .map(field => Difference {
      record,
      field: field.name,
      from: value_at(source, field.position),
      to: value_at(line, field.position),
    })
}

// In the order of the main pipe's records and then the reject pipe's.
pub spec fn differences_across(watched: [Field], sent: [u8], run: StageRun) -> [Difference] {
  opaque
  (lines_in(run.main.bytes) + lines_in(run.reject.bytes)).flat_map(
    line => differences_in(line, watched, lines_in(sent))
  )
}

pub fn made(watched: [Field], sent: [u8], run: StageRun) -> List<Change> {
  proved require are_in_order(watched)
  claim described(result) == differences_across(watched, sent, run)

  if watched.is_empty() { return [] }
  entered = entries(watched, sent)
  left = split_lines(run.main.bytes) + split_lines(run.reject.bytes)
  var found = List<Change>()
  for at, line in left {
    invariant described(found)
      == left[..at].flat_map(each => differences_in(each, watched, lines_in(sent)))

    found.append(changes_to(line, watched, entered, proof_only(lines_in(sent))))
  }

  found
}

// The records that entered with one number and item: how many, and the last one's watched values.
data Entry { count: Int, values: List<List<u8>> }

// By number and item.
type Entries = Map<(Text, Text), Entry>

spec fn lines_named(number: Text, item: Text, lines: [List<u8>]) -> [List<u8>] {
  lines.filter(
    line => record_in(line) is some(record) and record.number == number and record.item == item
  )
}

spec fn has_values_of(entry: Entry, line: [u8], watched: [Field]) -> Bool {
  entry.values.size == watched.size
    and every at, field in watched { entry.values[at] == value_at(line, field.position) }
}

spec fn are_entries_of(entered: Entries, lines: [List<u8>], watched: [Field]) -> Bool {
  every number: Text, item: Text {
    named = lines_named(number, item, lines)
    if entered.get((number, item)) is some(entry) {
      entry.count == named.size
        and named.size > 0
        and has_values_of(entry, named[named.size - 1], watched)
    } else {
      named.size == 0
    }
  }
}

fn entries(watched: [Field], sent: [u8]) -> Entries {
  proved require are_in_order(watched)
  claim are_entries_of(result, lines_in(sent), watched)

  var entered = Entries()
  for at, line in split_lines(sent) {
    invariant are_entries_of(entered, lines_in(sent)[..at], watched)

    record = records.read(line) else continue
    count = times_entered(record.number, record.item, entered) + 1
    entered[(record.number, record.item)] = Entry { count, values: fields.values(line, watched) }
  }

  entered
}

fn times_entered(number: Text, item: Text, entered: Entries) -> Int {
  entered.get((number, item))?.count else 0
}

// Returns none if the record has no source, or several.
fn source_of(record: Record, entered: Entries) -> read Entry? {
  same = times_entered(record.number, record.item, entered)
  wholes = if record.is_whole() { 0 } else { times_entered(record.number, "", entered) }
  if same + wholes != 1 { return none }
  entered.get((record.number, if same == 1 { record.item } else { "" }))
}

fn changes_to(
  line: [u8],
  watched: [Field],
  entered: Entries,
  sent: ProofOnly<List<List<u8>>>,
) -> List<Change> {
  proved require are_in_order(watched) and are_entries_of(entered, sent, watched)
  claim described(result) == differences_in(line, watched, sent)

  record = records.read(line) else return []
  proof sources_go_by_name(record, sent)
  source = source_of(record, entered) else return []
  spec source_line = sources_of(record, sent)[0]
  prove has_values_of(source, source_line, watched)
  var found = List<Change>()
  for at, to in fields.values(line, watched) {
    invariant described(found) == differences_between(source_line, line, record, watched[..at])

    from = source.values[at]
    if from != to {
      found.push(Change { record, field: watched[at].name, from, to })
    }
  }

  found
}

proof fn sources_go_by_name(record: Record, lines: [List<u8>]) {
  spec same = lines_named(record.number, record.item, lines)
  spec wholes = if record.item == "" { [] } else { lines_named(record.number, "", lines) }
  claim sources_of(record, lines).size == same.size + wholes.size
  claim if same.size + wholes.size == 1 { sources_of(record, lines) == same + wholes }

  if lines.size > 0 { sources_go_by_name(record, lines[..lines.size - 1]) }
}

// If a stage made no change, each record that has a source has all of that source's values.
pub proof fn no_change_means_same_values(
  watched: [Field],
  sent: [u8],
  run: StageRun,
  line: [u8],
  field: Field,
) {
  require differences_across(watched, sent, run).size == 0, watched.has(field)
  require (lines_in(run.main.bytes) + lines_in(run.reject.bytes)).has(line)
  claim if record_in(line) is some(record) and sources_of(record, lines_in(sent)) is [source] {
    value_at(source, field.position) == value_at(line, field.position)
  }

  prove differences_in(line, watched, lines_in(sent)).size == 0
}
