// Where lines begin and end, whatever is in them.

// The spec functions say what README.md does about lines. Claims use them, and not the code further
// down, so that a slip in that code can't change those claims too.

// There's no unfinished line, so more lines can be added.
pub spec fn ends_at_line_end(bytes: [u8]) -> Bool {
  bytes.size == 0 or bytes[bytes.size - 1] == '\n'
}

// A line counts from its first byte, whether or not it ever ends.
pub spec fn line_count(bytes: [u8]) -> Int {
  bytes.count_of('\n') + if ends_at_line_end(bytes) { 0 } else { 1 }
}

// A line may end in CR LF, and empty lines are left out.
pub spec fn lines_in(bytes: [u8]) -> [List<u8>] { lines_among(bytes.parts('\n')) }

pub spec fn lines_among(parts: [List<u8>]) -> [List<u8>] {
  parts.map(part => without_return(part)).filter(line => line.size > 0)
}

pub spec fn without_return(part: [u8]) -> [u8] {
  if part.last() == '\r' { part[..part.size - 1] } else { part }
}

// The last line has its newline, so that it can't run into a line from another pipe.
pub type Lines = List<u8> where not ends_inside_line(it)

pub fn ends_inside_line(bytes: [u8]) -> Bool {
  claim result == not ends_at_line_end(bytes)

  bytes.last() is some(last) and last != '\n'
}

pub fn end_last_line(edit bytes: List<u8>) {
  if ends_inside_line(bytes) { bytes.push('\n') }
}

// `raw_line` is what comes before a newline.
pub fn line_of(raw_line: [u8]) -> [u8] {
  claim result == without_return(raw_line)

  raw_line.strip_suffix("\r") else raw_line
}

pub fn split_lines(bytes: [u8]) -> List<[u8]> {
  claim result == lines_in(bytes)

  bytes.split('\n').map(raw_line => line_of(raw_line)).filter(line => line.size > 0)
}

// Joining two pipes' bytes neither makes nor loses a line.
pub proof fn lines_join(first: [u8], second: [u8]) {
  require ends_at_line_end(first)
  claim lines_in(first + second) == lines_in(first) + lines_in(second)

  prove lines_in([]).size == 0

  if first.size > 0 {
    body = first[..first.size - 1]
    parts_join(body, '\n', second)
    parts_join(body, '\n', [])
    prove first == body + ['\n']
    prove lines_in(first) == lines_in(body)
    prove lines_in(first + second) == lines_in(body) + lines_in(second)
  }
}
