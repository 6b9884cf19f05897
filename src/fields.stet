// The values of a line's fields, as a CSV reader would count and read them.
import ./pipeline { Field, are_in_order }
import ./quotes { QuoteScan, quoting_after, stands_at }

// The value of the field at this position, counting from 1. One that's absent is empty.
pub spec fn value_at(line: [u8], position: Int) -> [u8] {
  opaque
  value_of(field_at(line, position))
}

spec fn field_at(line: [u8], position: Int) -> [u8] {
  if line.size == 0 { return [] }
  end = first_end(line, 0)
  if position <= 1 { return line[..end] }
  if end == line.size { [] } else { field_at(line[end + 1..], position - 1) }
}

// The first comma, from `at` on, that isn't inside quotes, or else the end of the line.
spec fn first_end(line: [u8], at: Int) -> Int {
  claim 0 <= result <= line.size
  decreases line.size - at

  byte = line.get(at) else return line.size
  if byte == ',' and quoting_after(line[..at]) is not :quoted {
    at
  } else {
    first_end(line, at + 1)
  }
}

spec fn value_of(field: [u8]) -> [u8] {
  if field.first() == '"' and up_to_closing_quote(field[1..]) is some(inside) {
    inside
  } else {
    field
  }
}

// Reads what follows an opening quote. It's none unless the closing quote comes last.
spec fn up_to_closing_quote(rest: [u8]) -> List<u8>? {
  first = try rest.first()
  if first != '"' { return [first] + try up_to_closing_quote(rest[1..]) }
  if rest.size == 1 { return [] }
  if rest[1] == '"' { [first] + try up_to_closing_quote(rest[2..]) } else { none }
}

// What a CSV writer makes of a value.
spec fn in_quotes(plain: [u8]) -> [u8] { ['"'] + doubled(plain) + ['"'] }

spec fn doubled(plain: [u8]) -> [u8] {
  first = plain.first() else return []
  (if first == '"' { [first, first] } else { [first] }) + doubled(plain[1..])
}

// Requoting changes nothing, and nothing but quoting is ever overlooked.
pub proof fn only_quoting_is_ignored(bytes: [u8]) {
  claim value_of(in_quotes(bytes)) == bytes
  claim bytes == value_of(bytes) or bytes == in_quotes(value_of(bytes))

  doubling_is_undone(bytes)
  if bytes.size > 0 { only_doubling_is_undone(bytes[1..]) }
}

proof fn doubling_is_undone(plain: [u8]) {
  claim up_to_closing_quote(doubled(plain) + ['"']) is some(inside) and inside == plain

  if plain.size > 0 { doubling_is_undone(plain[1..]) }
}

proof fn only_doubling_is_undone(rest: [u8]) {
  claim if up_to_closing_quote(rest) is some(inside) { rest == doubled(inside) + ['"'] }

  if rest.size > 1 {
    only_doubling_is_undone(rest[if rest[0] == '"' { 2 } else { 1 }..])
  }
}

// The value of each of `watched`.
pub fn values(line: [u8], watched: [Field]) -> List<List<u8>> {
  proved require are_in_order(watched)
  claim result.size == watched.size
  claim every at, field in watched { result[at] == value_at(line, field.position) }

  var found = List<List<u8>>(), rest = line, position = 1
  for at, field in watched {
    invariant found.size == at
      and every i in 0..at { found[i] == value_at(line, watched[i].position) }
    invariant position == 1 or (at > 0 and position <= watched[at - 1].position)

    // Every field past the end of the line is empty, however far off it is.
    while position < field.position and not rest.is_empty() {
      invariant every later: Int {
        if later >= position {
          field_at(line, later) == field_at(rest, later - position + 1)
        }
      }

      rest = rest.slice(first_size(rest) + 1, rest.size) else []
      position += 1
    }

    found.push(value(rest[..first_size(rest)]))
  }

  found
}

// The size of the first field. A comma inside quotes doesn't end it.
fn first_size(line: [u8]) -> Int {
  claim result == first_end(line, 0)

  var scan = QuoteScan.new()
  for at, byte in line {
    invariant stands_at(scan, quoting_after(line[..at]))

    if byte == ',' and not scan.is_open { return at }
    scan.add(byte)
  }

  line.size
}

fn value(field: [u8]) -> List<u8> {
  claim result == value_of(field)

  if field.first() != '"' { return copy field }
  var inside = List<u8>(), at = 1
  while at < field.size {
    invariant value_of(field)
      == if up_to_closing_quote(field[at..]) is some(more) { inside + more } else { field }

    if field[at] == '"' {
      at += 1
      if at == field.size { return inside }
      if field[at] != '"' { return copy field }
    }

    inside.push(field[at])
    at += 1
  }

  copy field
}
