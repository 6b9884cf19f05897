// Lemmas about the lines that a journey keeps.
part of journey

proof fn one_more_line(number: Str, kept: [u8], done: [List<u8>], raw_line: [u8]) {
  require not raw_line.has('\n'), ends_at_line_end(kept)
  require lines_in(kept) == lines_with(number, lines_among(done))

  spec line = without_return(raw_line)
  claim lines_with(number, lines_among(done + [raw_line]))
    == if line.size > 0 and is_about(number, line) {
      lines_in(kept + raw_line + ['\n'])
    } else {
      lines_in(kept)
    }

  parts_join(raw_line, '\n', [])
  prove lines_in(raw_line + ['\n']) == lines_among([raw_line])
  lines_join(kept, raw_line + ['\n'])
  prove lines_among(done + [raw_line]) == lines_among(done) + lines_among([raw_line])
}

proof fn records_follow_lines(number: Str, lines: [List<u8>]) {
  claim lines_with(number, lines).filter_map(line => record_in(line))
    == of_claim(lines.filter_map(line => record_in(line)), number)

  if lines.last() is some(last) {
    records_follow_lines(number, lines[..lines.size - 1])
    records.number_comes_first(last)
  }
}
