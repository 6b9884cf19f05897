// Takes the comments out of what a stage wrote, if it's one that may comment.

// `lines` have to be whole. Those that aren't comments keep their exact bytes, even if empty.
pub fn remove(lines: [u8]) -> List<u8> {
  var kept = List<u8>(), rest = lines
  while rest.cut('\n') is (line, some(after)) {
    if line.first() != '#' {
      kept.extend(line)
      kept.push('\n')
    }

    rest = after
  }

  kept
}
