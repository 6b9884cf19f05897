// Shows a line's bytes as text that's safe for a terminal, and that no other line would give.

// The bytes that `shown` stands for. It's none if a backslash there begins neither \\ nor \xNN.
spec fn read_back(shown: [u8]) -> List<u8>? {
  first = shown.first() else return []
  if first != '\\' { return [first] + try read_back(shown[1..]) }
  if shown.get(1) == '\\' { return [first] + try read_back(shown[2..]) }
  if shown.size < 4 or shown[1] != 'x' { return none }
  byte = 16 * (try digit_value(shown[2])) + (try digit_value(shown[3]))
  [byte] + try read_back(shown[4..])
}

spec fn digit_value(digit: u8) -> u8? {
  match digit {
    '0'..='9' => digit - '0'
    'a'..='f' => digit - 'a' + 10
    else => none
  }
}

pub fn text(line: [u8]) -> Text {
  claim read_back(result.bytes) == line

  var shown = List<u8>(), at = 0
  while at < line.size {
    invariant 0 <= at <= line.size and read_back(shown) == line[..at]

    spec before = shown
    at += add_first(line[at..], edit shown)
    proof readings_join(before, shown[before.size..])
  }

  shown.into_text() else panic("only whole characters were added")
}

// Shows the first character or byte of `bytes`, and returns its size.
fn add_first(bytes: [u8], edit shown: List<u8>) -> Int {
  proved require bytes.size > 0
  claim 0 < result <= bytes.size and shown.starts_with(old shown)
  claim read_back(shown[old shown.size..]) == bytes[..result]

  byte = bytes[0]
  if byte == '\\' {
    shown.extend(['\\', '\\'])
    return 1
  }

  if bytes.decode_char(0) is some((char, size)) and not char.is_unsafe_to_print() {
    shown.extend(bytes[..size])
    return size
  }

  // The rest of an unsafe character isn't UTF-8 without this byte, so it's escaped in its turn.
  shown.extend(['\\', 'x', hex_digit(byte / 16), hex_digit(byte % 16)])
  1
}

fn hex_digit(value: u8) -> u8 {
  if value < 10 { '0' + value } else { 'a' + (value - 10) }
}

proof fn readings_join(first: [u8], second: [u8]) {
  claim if read_back(first) is some(front) and read_back(second) is some(back) {
    read_back(first + second) is some(both) and both == front + back
  }

  if first.size > 0 {
    step = if first[0] != '\\' { 1 } else if first.get(1) == '\\' { 2 } else { 4 }
    if step <= first.size { readings_join(first[step..], second) }
  }
}
