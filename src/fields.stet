// The values of a line's fields, as a CSV reader would count and read them.
import ./pipeline { Field }

// The value of each of `watched`, which are in the order of their positions.
pub fn values(line: [u8], watched: [Field]) -> List<List<u8>> {
  var found = List<List<u8>>(), rest = line, position = 1
  for field in watched {
    // Every field past the end of the line is empty, however far off it is.
    while position < field.position and not rest.is_empty() {
      rest = rest.slice(first_size(rest) + 1, rest.size) else []
      position += 1
    }

    found.push(value(rest[..first_size(rest)]))
  }

  found
}

// The size of the first field. A comma inside quotes doesn't end it.
fn first_size(line: [u8]) -> Int {
  var is_open = false, may_open = true
  for at, byte in line {
    if byte == ',' and not is_open { return at }
    may_open = byte == '"' and (is_open or may_open)
    if may_open { is_open = not is_open }
  }

  line.size
}

fn value(field: [u8]) -> List<u8> { unquoted(field) else copy field }

// Returns none unless the field is wholly in quotes.
fn unquoted(field: [u8]) -> List<u8>? {
  if field.first() != '"' { return none }
  var inside = List<u8>(), is_open = true
  for byte in field[1..] {
    if not is_open and byte != '"' { return none }
    if byte != '"' or not is_open { inside.push(byte) }
    if byte == '"' { is_open = not is_open }
  }

  if is_open { none } else { inside }
}
