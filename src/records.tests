test "a line is a whole claim or an item, and further fields are left alone" {
  expect parse("C-1,,12000,hail, \"large\"\nC-2,rear bumper,-50\r\n\nC-3,é,0") == Contents {
    records: [
      Record { number: "C-1", item: "", cents: 12000 },
      Record { number: "C-2", item: "rear bumper", cents: -50 },
      Record { number: "C-3", item: "é", cents: 0 },
    ],
  }
}

fn flaws(text: [u8]) -> List<Flaw> { parse(text).bad_lines.map(line => line.flaw) }

test "a line that isn't a record says why" {
  expect flaws(each("C-1", "C-1,100", " ")) == [:too_few_fields]
  expect flaws(each(",,1", "C 1,,1", "\"C-1\",,1", "\u{feff}C-1,,1")) == [:bad_number]
  expect flaws(each("C-1,\"a,1,b\",2", "C-1,a\tb,1")) == [:bad_item]
  expect flaws(['C', ',', 0xff, ',', '1']) == [:bad_item]
  expect flaws(each("C-1,,", "C-1,,1.50", "C-1,,1e+06", "C-1,,9223372036854775808")) == [:bad_cents]
}

test "a second record can't hide behind a carriage return" {
  expect flaws("C-1,,100,note\rC-1,,100\n") == [:carriage_return]
}

test "a quoted field can't swallow the lines after it" {
  expect flaws(each(`A,,1,"hail`, `A,,1,x,"a ""big"" dent`, `A,,1,"a","`)) == [:open_quote]
  expect flaws(each(`A,,1,"hail, large"`, `A,,1,"a 2"" dent",""`, `A,,1,a 2" dent`)) == []
}

test "a bad line keeps its position, and the lines after it are still read" {
  contents = parse("A,,1\n\noops\nB,,2\n")
  expect contents.records.map(record => record.cents) == [1, 2]
  expect contents.bad_lines == [BadLine { position: 3, bytes: "oops".bytes, flaw: :too_few_fields }]
}

test "any amount reads back" (cents: Int) {
  expect parse("A,door,{cents}\n").records == [Record { number: "A", item: "door", cents }]
}

test "no line is passed over in silence" (lines: List<List<u8>>) {
  bytes = lines.flat_map(line => concat([line, "\n"]))
  contents = parse(bytes)
  filled = bytes.split('\n').filter(line => not line.is_empty() and line != "\r".bytes)
  expect contents.records.size + contents.bad_lines.size == filled.size
}
