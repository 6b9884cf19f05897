// The lines that go through the pipes: CLAIM,ITEM,CENTS and then any other fields.
import ./lines { ends_at_line_end, line_of, lines_among, lines_in, lines_join, without_return }
import ./quotes { QuoteScan, quoting_after, stands_at }

// A claim, or one repair item of a claim. The fields after CENTS play no part in balancing it, so
// they aren't here.
pub data Record {
  number: Text,  // The claim's number.
  item: Text,    // This is empty for a claim that hasn't been split.
  cents: Int,
}

pub fn Record.is_whole(self) -> Bool {
  claim result == (@item == "")

  @item.is_empty()
}

// Why a line isn't a record.
pub table Flaw    | message: Str {
  too_few_fields  | "expected CLAIM,ITEM,CENTS"
  bad_number      | "a claim number has to be printable ASCII, with no spaces or quotes"
  bad_item        | "an item's name has to be printable UTF-8, with no quotes"
  bad_cents       | "an amount has to be a whole number of cents that fits in 64 bits"
  carriage_return | "it has a carriage return, which some programs take for the end of a line"
  open_quote      | "a quoted field doesn't end on its line"
}

// `position` counts lines from 1.
pub data BadLine { position: Int, bytes: List<u8>, flaw: Flaw }

// All that a pipe or a file held, apart from empty lines.
pub data Contents { records: List<Record> = [], bad_lines: List<BadLine> = [] }

// The spec functions below say what README.md and NOTES.md do about records. Claims in other
// modules use them, and not `parse`, so that a slip in `parse` can't change those claims too.

pub spec fn records_in(bytes: [u8]) -> [Record] {
  opaque
  lines_in(bytes).filter_map(line => record_in(line))
}

pub spec fn unreadable_in(bytes: [u8]) -> [List<u8>] {
  opaque
  lines_in(bytes).filter(line => record_in(line) is none)
}

pub spec fn record_in(line: [u8]) -> Record? {
  opaque
  if line.size > Size.max_items() { return none }  // No program could hold such a line.
  fields = line.parts(',')
  if fields.size < 3 or line.has('\r') { return none }
  number = try fields[0].utf8()
  item = try fields[1].utf8()
  cents = try parsed_int(fields[2])
  other_fields = line.slice(number.size + item.size + fields[2].size + 3, line.size) else []
  if not is_number(number) or not is_item(item) or quoting_after(other_fields) is :quoted {
    return none
  }

  if Int.min_value() <= cents <= Int.max_value() { Record { number, item, cents } } else { none }
}

spec fn is_number(field: [u8]) -> Bool {
  field.size > 0 and every byte in field { ' ' < byte < 0x7f and byte != '"' }
}

spec fn is_item(name: Str) -> Bool {
  every char in name.chars { char != '"' and not char.is_unsafe_to_print() }
}

fn parse_line(line: [u8]) -> Record {
  claim if succeeds { record_in(line) == result } else { record_in(line) is none }

  proof parts_three(line, ',')
  if line.has('\r') { fail Flaw.carriage_return }
  (number, some(after_number)) = line.cut(',') else fail Flaw.too_few_fields
  (item, some(after_item)) = after_number.cut(',') else fail Flaw.too_few_fields
  (amount, other_fields) = after_item.cut(',')
  if other_fields is some(fields) and leaves_quote_open(fields) { fail Flaw.open_quote }
  Record {
    number: parse_number(number) else fail Flaw.bad_number,
    item: parse_item(item) else fail Flaw.bad_item,
    cents: amount.to_int() else fail Flaw.bad_cents,
  }
}

// Quotes are refused here and in an item's name, since a CSV reader would see other fields in such
// a line than we do.
fn parse_number(field: [u8]) -> Str? {
  claim result == if is_number(field) { field.utf8() } else { none }

  if field.is_empty() or not field.all(byte => byte is '!'..='~' and byte != '"') { return none }
  field.utf8()
}

fn parse_item(field: [u8]) -> Str? {
  claim if result is some(text) { text.bytes == field and is_item(text) }
  claim if field.utf8() is some(text) and is_item(text) { result is not none }

  name = try field.utf8()
  if name.chars.any(char => char == '"' or char.is_unsafe_to_print()) { return none }
  name
}

// A CSV reader would take the lines that follow as part of this one's field, and so lose their
// claims.
fn leaves_quote_open(fields: [u8]) -> Bool {
  claim result == (quoting_after(fields) is :quoted)

  var scan = QuoteScan.new()
  for at, byte in fields {
    invariant stands_at(scan, quoting_after(fields[..at]))

    scan.add(byte)
  }

  scan.is_open
}

pub fn read(line: [u8]) -> Record? {
  claim result == record_in(line)

  parse_line(line) catch _ { none }
}

pub fn parse(bytes: [u8]) -> Contents {
  claim result.records == records_in(bytes)
  claim result.bad_lines.map(line => line.bytes) == unreadable_in(bytes)

  var contents = Contents {}, position = 0
  spec parts = bytes.parts('\n')
  spec var lines: List<List<u8>> = []
  for raw_line in bytes.split('\n') {
    invariant position <= parts.size and _rest.remaining() == parts[position..]
    invariant contents.records == lines.filter_map(each => record_in(each))
    invariant contents.bad_lines.map(each => each.bytes)
      == lines.filter(each => record_in(each) is none)
    invariant lines == lines_among(parts[..position])

    position += 1
    line = line_of(raw_line)
    prove line == without_return(parts[position - 1])
    if line.is_empty() { continue }
    spec lines += [line]
    record = parse_line(line) catch flaw {
      contents.bad_lines.push(BadLine { position, bytes: line, flaw })
      continue
    }

    contents.records.push(record)
  }

  contents
}

// Joining two pipes' bytes neither makes nor loses a record, or a line that isn't one.
pub proof fn records_join(first: [u8], second: [u8]) {
  require ends_at_line_end(first)
  claim lines_in(first + second) == lines_in(first) + lines_in(second)
  claim records_in(first + second) == records_in(first) + records_in(second)
  claim unreadable_in(first + second) == unreadable_in(first) + unreadable_in(second)

  lines_join(first, second)
}

pub proof fn number_comes_first(line: [u8]) {
  claim if record_in(line) is some(record) { record.number.bytes == line.parts(',')[0] }
}

pub proof fn number_begins_line(line: [u8]) {
  claim if record_in(line) is some(record) { record.number.bytes.first() == line.first() }
}

pub proof fn records_are_lines(bytes: [u8]) {
  claim records_in(bytes) == lines_in(bytes).filter_map(line => record_in(line))
}
