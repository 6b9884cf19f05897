// What's kept in a run whose input has these claims.
fn kept(lines: [u8], input: Str = "A,,1\n#1001,,100\n") -> List<u8> {
  remove(lines, CommentRule.of(input))
}

test "a line that begins with # is taken out, whatever else is in it" {
  comment = each("#", "#\r", "## a 5\" dent,on,the,\"door", "#7,,100", "# a\rB,,2")
  expect kept("{comment}\nA,,1\n{comment}\n{comment}\n") == "A,,1\n".bytes
  expect kept(concat(["#", [u8(0xfc), u8(0)], "\n"])) == []
}

test "a record of one of the input's claims is no comment, even if it's altered or split" {
  line = each("#1001,,100", "#1001,,100\r", "#1001,,99,Ann", "#1001,door,60")
  expect kept("{line}\n", each("#1001,,100\n", "\r\nA,,1\r\n#1001,,100\r\n")) == "{line}\n".bytes
  expect kept("{line}\n", "1001,,100\n") == []
}

test "any other line about such a claim is still a comment" {
  line = each("#1001", "#1001, checked", "#1001,,1.00", `#1001,,100,"open`, "#100,,100", "#A,,1")
  expect kept("{line}\n") == []
}

test "a # later in a line doesn't make a comment" {
  line = each(" # done", "\t#", "\r#", "\u{feff}#", "\"#\"", "A,,1,Ann #1", "A,#,1")
  expect kept("{line}\n") == "{line}\n".bytes
}

test "the other lines keep their endings, and empty ones stay" {
  expect kept("\n#\n\r\nA,,1\r\n#\r\n\n") == "\n\r\nA,,1\r\n\n".bytes
  expect kept("") == []
}

// Few kinds of byte, so that a # often falls at the start of a line.
table Scrap | byte: u8 {
  hash      | '#'
  newline   | '\n'
  cr        | '\r'
  space     | ' '
  latin1    | 0xfc
}

test "what's kept is what a slow model keeps" (scraps: List<Scrap>) {
  written = scraps.map(scrap => scrap.byte) + [u8('\n')]
  expect kept(written)
    == written.split_inclusive('\n').filter(line => line[0] != '#').flat_map(line => copy line)
}
