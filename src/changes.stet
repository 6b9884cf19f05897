// Finds the watched values that a stage changed, by comparing each record that left it with its
// source.
import ./fields
import ./pipeline { Field }
import ./records { Record }
import ./traffic { StageRun }

// `record` is as it came out, and `field` is a watched field's name.
pub data Change { record: Record, field: Text, from: List<u8>, to: List<u8> }

// The changes to `watched`, in the order of the main pipe's records and then the reject pipe's.
pub fn made(watched: [Field], sent: [u8], run: StageRun) -> List<Change> {
  if watched.is_empty() { return [] }
  entered = entries(watched, sent)
  var found = changes_in(run.main.bytes, watched, entered)
  found.append(changes_in(run.reject.bytes, watched, entered))
  found
}

// The records that entered with one number and item: how many, and the last one's watched values.
data Entry { count: Int, values: List<List<u8>> }

// By number and item.
type Entries = Map<(Text, Text), Entry>

fn entries(watched: [Field], sent: [u8]) -> Entries {
  var entered = Entries()
  for line in records.lines(sent) {
    record = records.read(line) else continue
    count = times_entered(record.number, record.item, entered) + 1
    entered[(record.number, record.item)] = Entry { count, values: fields.values(line, watched) }
  }

  entered
}

fn times_entered(number: Text, item: Text, entered: Entries) -> Int {
  entered.get((number, item))?.count else 0
}

// Returns none if the record has no source, or several.
fn source_of(record: Record, entered: Entries) -> read Entry? {
  same = times_entered(record.number, record.item, entered)
  wholes = if record.is_whole() { 0 } else { times_entered(record.number, "", entered) }
  if same + wholes != 1 { return none }
  entered.get((record.number, if same == 1 { record.item } else { "" }))
}

fn changes_in(output: [u8], watched: [Field], entered: Entries) -> List<Change> {
  var found = List<Change>()
  for line in records.lines(output) { found.append(changes_to(line, watched, entered)) }
  found
}

fn changes_to(line: [u8], watched: [Field], entered: Entries) -> List<Change> {
  record = records.read(line) else return []
  source = source_of(record, entered) else return []
  var found = List<Change>()
  for at, to in fields.values(line, watched) {
    from = source.values[at]
    if from != to {
      found.push(Change { record, field: watched[at].name, from, to })
    }
  }

  found
}
