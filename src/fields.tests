// The values at these positions of a record that has these further fields.
fn values_at(further: Str, positions: [Int]) -> List<Text> {
  watched = positions.map(position => Field { name: "f{position}", position })
  values("C,,7,{further}", watched).map(found => found.utf8_lossy())
}

test "a comma inside quotes doesn't end a field" {
  expect values_at(`"Smith, Ann",new,P-10`, [4, 6]) == ["Smith, Ann", "P-10"]
  expect values_at(`"a "",b",c`, [4, 5]) == [`a ",b`, "c"]
}

test "a field that's wholly in quotes is read without them" {
  expect values_at(`"Bob","","""","Lee, ""Paint"" Ltd"`, [4, 5, 6, 7])
    == ["Bob", "", `"`, `Lee, "Paint" Ltd`]
}

test "any other field is taken as written" {
  written = each(` Ann `, `2" dent`, `a""b`, `"Ann" Lee`, `"a,b" `, `"a"b"`, `""a""`, ` "Ann"`)
  expect values_at("{written},next", [4, 5]) == [written, "next"]
}

test "a quote only opens at the start of a field" {
  expect values_at(` "Smith, Ann"`, [4, 5]) == [` "Smith`, ` Ann"`]
  expect values_at(`"a"b"c,d"`, [4, 5]) == [`"a"b"c`, `d"`]
}

test "a field that's absent is empty, however far off" {
  expect values_at("Ann", [4, 5, Int.max_value()]) == ["Ann", "", ""]
  expect values("C,,7", [Field { name: "payee", position: 4 }]) == [[]]
}

type Letter = comma | quote | other(u8)
data Cell { letters: List<Letter>, is_quoted: Bool, is_watched: Bool }

test "whatever a CSV writer wrote is read back, however it chose to quote" (cells: List<Cell>) {
  var line = concat(["C,,7"]), watched = List<Field>(), expected = List<List<u8>>()
  for at, cell in cells {
    bytes = cell.letters.map(letter => match letter {
      :comma => u8(',')
      :quote => u8('"')
      :other(byte) => byte
    })

    needs_quotes = bytes.has(',') or bytes.first() == '"'
    line.push(',')
    line.append(
      if cell.is_quoted or needs_quotes {
        concat([`"`, bytes.replace(`"`, `""`), `"`])
      } else {
        bytes
      }
    )

    if cell.is_watched {
      watched.push(Field { name: "f{at}", position: at + 4 })
      expected.push(bytes)
    }
  }

  expect values(line, watched) == expected
}
