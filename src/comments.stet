// Takes the comments out of what a stage wrote, if it's one that may comment.
import ./lines {
  ends_at_line_end, line_of, lines_among, lines_in, lines_join, split_lines, without_return,
}
import ./records { record_in, records_in }

pub spec fn is_claim_of(input: [u8], number: Text) -> Bool {
  any whole in records_in(input) { whole.number == number }
}

// A line that begins with # is a comment, unless it's a record of one of the input's claims.
pub spec fn is_comment(line: [u8], input: [u8]) -> Bool {
  line.first() == '#'
    and not (record_in(line) is some(record) and is_claim_of(input, record.number))
}

// A record with this number would be a comment.
pub spec fn is_comment_number(number: Text, input: [u8]) -> Bool {
  number.bytes.first() == '#' and not is_claim_of(input, number)
}

// Each line that isn't a comment keeps its exact bytes, even if it's empty.
pub spec fn without_comments(lines: [u8], input: [u8]) -> [u8] {
  opaque
  ended_lines(lines).flat_map(line => unless_comment(line, input))
}

spec fn unless_comment(raw_line: [u8], input: [u8]) -> [u8] {
  if is_comment(without_return(raw_line), input) { [] } else { raw_line + ['\n'] }
}

// What comes before each newline.
spec fn ended_lines(bytes: [u8]) -> [List<u8>] {
  opaque
  parts = bytes.parts('\n')
  parts[..parts.size - 1]
}

pub spec fn has_no_comments(bytes: [u8], input: [u8]) -> Bool {
  every line in lines_in(bytes) { not is_comment(line, input) }
}

// Tells which lines are comments in a run of this input. It keeps the numbers of the claims that
// begin with #, since no other could be taken for a comment.
pub type CommentRule { hash_numbers: Set<Text>, pub readonly input: ProofOnly<List<u8>> }
  claim every number: Text {
    if number.bytes.first() == '#' { @hash_numbers.has(number) == is_claim_of(@input, number) }
  }

pub fn CommentRule.of(input: [u8]) -> CommentRule {
  claim result.input == input

  var numbers = Set<Text>()
  for at, line in split_lines(input) {
    invariant every number: Text {
      if number.bytes.first() == '#' {
        numbers.has(number)
          == any whole in lines_in(input)[..at].filter_map(each => record_in(each)) {
            whole.number == number
          }
      }
    }

    proof records.number_begins_line(line)
    if line.first() == '#' and records.read(line) is some(record) { _ = numbers.add(record.number) }
  }

  proof records.records_are_lines(input)
  CommentRule { hash_numbers: numbers, input: proof_only(input) }
}

// The rule that spares no claim, by which every line that begins with # is a comment.
pub fn CommentRule.every_hash_line() -> CommentRule {
  claim every line: List<u8> { is_comment(line, result.input) == (line.first() == '#') }

  CommentRule { hash_numbers: Set(), input: proof_only([]) }
}

pub fn CommentRule.takes_for_comment(self, number: Text) -> Bool {
  claim result == is_comment_number(number, @input)

  number.bytes.first() == '#' and not @hash_numbers.has(number)
}

fn CommentRule.finds_comment(self, line: [u8]) -> Bool {
  claim result == is_comment(line, @input)

  if line.first() != '#' { return false }

  // Most inputs have none, and then no line needs reading.
  if @hash_numbers.is_empty() { return true }
  record = records.read(line) else return true
  @takes_for_comment(record.number)
}

pub fn remove(lines: [u8], rule: CommentRule) -> List<u8> {
  proved require ends_at_line_end(lines)
  claim result == without_comments(lines, rule.input)
  claim has_no_comments(result, rule.input) and ends_at_line_end(result)

  proof other_lines_stay(lines, rule.input)
  var kept = List<u8>(), rest = lines
  while rest.cut('\n') is (line, some(after)) {
    // What's kept so far, and what will be kept of the rest, make up the answer.
    invariant kept + without_comments(rest, rule.input) == without_comments(lines, rule.input)
    invariant ends_at_line_end(kept) and ends_at_line_end(rest)

    prove rest == line + ['\n'] + after
    proof pieces_join(line + ['\n'], after, rule.input)
    proof one_line(line, rule.input)
    if not rule.finds_comment(line_of(line)) {
      kept.extend(line)
      kept.push('\n')
    }

    rest = after
  }

  kept
}

// Every record of an input's claim goes on, whatever its number.
pub proof fn claims_stay(lines: [u8], input: [u8]) {
  require ends_at_line_end(lines)
  claim records_in(without_comments(lines, input))
    == records_in(lines).filter(record => not is_comment_number(record.number, input))

  other_lines_stay(lines, input)
  comments_go_by_number(lines_in(lines), input)
}

proof fn comments_go_by_number(lines: [List<u8>], input: [u8]) {
  claim lines.filter(line => not is_comment(line, input)).filter_map(line => record_in(line))
    == lines
      .filter_map(line => record_in(line))
      .filter(record => not is_comment_number(record.number, input))

  if lines.last() is some(last) {
    comments_go_by_number(lines[..lines.size - 1], input)
    records.number_begins_line(last)
  }
}

pub proof fn other_lines_stay(lines: [u8], input: [u8]) {
  require ends_at_line_end(lines)
  claim lines_in(without_comments(lines, input))
    == lines_in(lines).filter(line => not is_comment(line, input))
  decreases lines.size

  if lines.find('\n') is some(at) {
    line = lines[..at]
    rest = lines[at + 1..]
    prove lines == line + ['\n'] + rest
    other_lines_stay(rest, input)
    pieces_join(line + ['\n'], rest, input)
    one_line(line, input)
    parts_join(line, '\n', [])
    prove lines_in(line + ['\n']) == lines_among([line])
    lines_join(line + ['\n'], rest)
    lines_join(unless_comment(line, input), without_comments(rest, input))
  } else {
    pieces_join([], [], input)
  }
}

proof fn one_line(line: [u8], input: [u8]) {
  require not line.has('\n')
  claim without_comments(line + ['\n'], input) == unless_comment(line, input)
}

// It makes no difference how many lines are read at a time.
pub proof fn pieces_join(first: [u8], second: [u8], input: [u8]) {
  require ends_at_line_end(first)
  claim without_comments(first + second, input)
    == without_comments(first, input) + without_comments(second, input)

  if first.size > 0 {
    body = first[..first.size - 1]
    parts_join(body, '\n', [])
    prove ended_lines(first + second) == body.parts('\n') + ended_lines(second)
  }
}
