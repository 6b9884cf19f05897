// The lines that go through the pipes: CLAIM,ITEM,CENTS and then any other fields.

// A claim, or one repair item of a claim. The fields after CENTS aren't compared, so they aren't
// here.
pub data Record {
  number: Text,  // The claim's number.
  item: Text,    // This is empty for a claim that hasn't been split.
  cents: Int,
}

pub fn Record.is_whole(self) -> Bool { @item.is_empty() }

// Why a line isn't a record.
pub table Flaw    | message: Str {
  too_few_fields  | "expected CLAIM,ITEM,CENTS"
  bad_number      | "a claim number has to be printable ASCII, with no spaces or quotes"
  bad_item        | "an item's name has to be printable UTF-8, with no quotes"
  bad_cents       | "an amount has to be a whole number of cents that fits in 64 bits"
  carriage_return | "it has a carriage return, which some programs take for the end of a line"
  open_quote      | "a quoted field doesn't end on its line"
}

// `position` counts lines from 1.
pub data BadLine { position: Int, bytes: List<u8>, flaw: Flaw }

// All that a pipe or a file held, apart from empty lines.
pub data Contents { records: List<Record> = [], bad_lines: List<BadLine> = [] }

fn parse_line(line: [u8]) -> Record {
  if line.has('\r') { fail Flaw.carriage_return }
  (number, some(after_number)) = line.cut(',') else fail Flaw.too_few_fields
  (item, some(after_item)) = after_number.cut(',') else fail Flaw.too_few_fields
  (amount, other_fields) = after_item.cut(',')
  if other_fields is some(fields) and leaves_quote_open(fields) { fail Flaw.open_quote }
  Record {
    number: parse_number(number) else fail Flaw.bad_number,
    item: parse_item(item) else fail Flaw.bad_item,
    cents: amount.to_int() else fail Flaw.bad_cents,
  }
}

// Quotes are refused here and in an item's name, since a CSV reader would see other fields in such
// a line than we do.
fn parse_number(field: [u8]) -> Str? {
  if field.is_empty() or not field.all(byte => byte is '!'..='~' and byte != '"') { return none }
  field.utf8()
}

fn parse_item(field: [u8]) -> Str? {
  name = try field.utf8()
  for char in name.chars {
    if char == '"' or char.is_unsafe_to_print() { return none }
  }

  name
}

// A CSV reader would take the lines that follow as part of this one's field, and so lose their
// claims.
fn leaves_quote_open(fields: [u8]) -> Bool {
  var is_open = false, may_open = true
  for byte in fields {
    // A quote opens at the start of a field, or straight after it closed, which makes an escaped
    // "".
    is_toggle = byte == '"' and (is_open or may_open)
    if is_toggle { is_open = not is_open }
    may_open = is_toggle or byte == ','
  }

  is_open
}

pub fn parse(bytes: [u8]) -> Contents {
  var contents = Contents {}, position = 0
  for raw_line in bytes.split('\n') {
    position += 1
    line = raw_line.strip_suffix("\r") else raw_line
    if line.is_empty() { continue }
    record = parse_line(line) catch flaw {
      contents.bad_lines.push(BadLine { position, bytes: line, flaw })
      continue
    }

    contents.records.push(record)
  }

  contents
}
