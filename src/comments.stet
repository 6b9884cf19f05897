// Takes the comments out of what a stage wrote, if it's one that may comment.

pub spec fn is_whole(bytes: [u8]) -> Bool { bytes.size == 0 or bytes[bytes.size - 1] == '\n' }

// Each line that doesn't begin with # keeps its exact bytes, even if it's empty.
pub spec fn without_comments(lines: [u8]) -> [u8] {
  opaque
  ended_lines(lines).flat_map(line => if line.first() == '#' { [] } else { line + ['\n'] })
}

// What comes before each newline.
spec fn ended_lines(bytes: [u8]) -> [List<u8>] {
  opaque
  parts = bytes.parts('\n')
  parts[..parts.size - 1]
}

// Whoever reads these bytes finds no # at the start of a line.
pub spec fn has_no_comments(bytes: [u8]) -> Bool {
  every at, byte in bytes { byte != '#' or (at > 0 and bytes[at - 1] != '\n') }
}

pub fn remove(lines: [u8]) -> List<u8> {
  proved require is_whole(lines)
  claim result == without_comments(lines)
  claim has_no_comments(result) and is_whole(result)

  var kept = List<u8>(), rest = lines
  while rest.cut('\n') is (line, some(after)) {
    // What's kept so far, and what will be kept of the rest, make up the answer.
    invariant kept + without_comments(rest) == without_comments(lines)
    invariant has_no_comments(kept) and is_whole(kept) and is_whole(rest)

    prove rest == line + ['\n'] + after
    proof pieces_join(line + ['\n'], after)
    proof one_line(line)
    if line.first() != '#' {
      kept.extend(line)
      kept.push('\n')
    }

    rest = after
  }

  kept
}

proof fn one_line(line: [u8]) {
  require not line.has('\n')
  claim without_comments(line + ['\n']) == if line.first() == '#' { [] } else { line + ['\n'] }
}

// It makes no difference how many lines are read at a time.
pub proof fn pieces_join(first: [u8], second: [u8]) {
  require is_whole(first)
  claim without_comments(first + second) == without_comments(first) + without_comments(second)

  if first.size > 0 {
    body = first[..first.size - 1]
    parts_join(body, '\n', [])
    prove ended_lines(first + second) == body.parts('\n') + ended_lines(second)
  }
}
