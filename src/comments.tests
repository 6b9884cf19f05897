test "a line that begins with # is taken out, whatever else is in it" {
  comment = each("#", "#\r", "## a 5\" dent,on,the,\"door", "#7,,100", "# a\rB,,2")
  expect remove("{comment}\nA,,1\n{comment}\n{comment}\n") == "A,,1\n".bytes
  expect remove(concat(["#", [u8(0xfc), u8(0)], "\n"])) == []
}

test "a # later in a line doesn't make a comment" {
  line = each(" # done", "\t#", "\r#", "\u{feff}#", "\"#\"", "A,,1,Ann #1", "A,#,1")
  expect remove("{line}\n") == "{line}\n".bytes
}

test "the other lines keep their endings, and empty ones stay" {
  expect remove("\n#\n\r\nA,,1\r\n#\r\n\n") == "\n\r\nA,,1\r\n\n".bytes
  expect remove("") == []
}

// Few kinds of byte, so that a # often falls at the start of a line.
table Scrap | byte: u8 {
  hash      | '#'
  newline   | '\n'
  cr        | '\r'
  space     | ' '
  latin1    | 0xfc
}

test "what's kept is what a slow model keeps" (scraps: List<Scrap>) {
  written = scraps.map(scrap => scrap.byte) + [u8('\n')]
  expect remove(written)
    == written.split_inclusive('\n').filter(line => line[0] != '#').flat_map(line => copy line)
}
