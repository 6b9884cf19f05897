// A line that isn't a record is blamed on the stage that made it, and not on those that only passed
// it along.
import ./records { BadLine, unreadable_in }

// `line` is one of `received`, apart from any fields that were added or come after the third.
spec fn is_passed_along(line: [u8], received: [List<u8>]) -> Bool {
  any sent in received { keeps_first_fields(line.parts(','), sent.parts(',')) }
}

spec fn keeps_first_fields(written: [List<u8>], sent: [List<u8>]) -> Bool {
  every at in 0..3 {
    at >= sent.size or (at < written.size and written[at] == sent[at])
  }
}

// The lines of an output that aren't records, apart from those that the stage only passed along.
pub spec fn new_bad_lines(sent: [u8], output: [u8]) -> [List<u8>] {
  not_passed_along(unreadable_in(output), unreadable_in(sent))
}

spec fn not_passed_along(lines: [List<u8>], received: [List<u8>]) -> [List<u8>] {
  lines.filter(line => not is_passed_along(line, received))
}

// Those of `written` that the stage made itself.
pub fn made(written: [BadLine], received: [BadLine]) -> List<BadLine> {
  claim result.map(line => line.bytes)
    == not_passed_along(written.map(line => line.bytes), received.map(line => line.bytes))

  spec sent = received.map(line => line.bytes)
  known = Set.of(received.map(line => first_fields(line.bytes, 3)))
  prove are_first_fields_of(known, sent)
  prove every line: List<u8> {
    is_passed_along(line, sent) == starts_with_known(line.parts(','), known)
  } by {
    first_fields_are_enough(line, sent, known)
  }

  written.filter(line => not was_passed_along(line.bytes, known))
}

type Fields = List<List<u8>>

// `known` has the first fields of each line that was sent, which may have had fewer than three.
fn was_passed_along(line: [u8], known: Set<Fields>) -> Bool {
  claim result == starts_with_known(line.parts(','), known)

  known.has(first_fields(line, 3))
    or known.has(first_fields(line, 2))
    or known.has(first_fields(line, 1))
}

// This stops at `count`, since a list of all of a line's fields can be far larger than the line.
fn first_fields(line: [u8], count: Size) -> Fields {
  claim result == first_of(line.parts(','), count)

  var fields = Fields()
  for field in line.split(',') {
    invariant fields.size <= count and fields + _rest.remaining() == line.parts(',')

    if fields.size == count { break }
    fields.push(copy field)
  }

  fields
}

spec fn first_of(fields: [List<u8>], count: Size) -> [List<u8>] {
  if fields.size > count { fields[..count] } else { fields }
}

spec fn are_first_fields_of(known: Set<Fields>, lines: [List<u8>]) -> Bool {
  (every line in lines { known.has(first_of(line.parts(','), 3)) }) and every fields: Fields {
    if known.has(fields) {
      any line in lines { fields == first_of(line.parts(','), 3) }
    }
  }
}

spec fn starts_with_known(fields: [List<u8>], known: Set<Fields>) -> Bool {
  known.has(first_of(fields, 3)) or known.has(first_of(fields, 2)) or known.has(first_of(fields, 1))
}

// A set of each line's first fields is enough to tell which lines were passed along.
proof fn first_fields_are_enough(line: [u8], received: [List<u8>], known: Set<Fields>) {
  require are_first_fields_of(known, received)
  claim is_passed_along(line, received) == starts_with_known(line.parts(','), known)
}
