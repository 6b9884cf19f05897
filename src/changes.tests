import ./samples { stage_run, tape }

const watched: List<Field> = [
  Field { name: "payee", position: 4 },
  Field { name: "policy", position: 6 },
]

fn brief(change: Change) -> Text {
  record = change.record
  values = "{change.from.utf8_lossy()}>{change.to.utf8_lossy()}"
  "{record.number},{record.item},{record.cents} {change.field} {values}"
}

fn found(sent: Str, main: Str, reject: Str = "") -> List<Text> {
  made(watched, tape(sent).bytes, stage_run(main, reject)).map(change => brief(change))
}

test "reordering, requoting, another ending and unwatched fields change nothing" {
  var run = stage_run(`C,,3,"",x,,y B,,2,Bob,seen,"P2"`)
  run.main.bytes.extend("A,,1,Ann,,P1\r\n")
  expect made(watched, "A,,1,Ann,,P1\nB,,2,\"Bob\",new,P2\r\nC,,3\n", run) == []
}

test "changes come by the main pipe's records, then the reject pipe's, and then by position" {
  expect found("A,,1,Ann,,P1 B,,2,Bob C,,3,Cy", "C,,3,CY B,,2", reject: "A,,1,Al,,P9") == [
    "C,,3 payee Cy>CY",
    "B,,2 payee Bob>",
    "A,,1 payee Ann>Al",
    "A,,1 policy P1>P9",
  ]
}

test "an item is compared with the same item, or with the whole claim that it was split from" {
  expect found("A,door,6,Ann A,paint,4,Lee", "A,paint,4,Lee A,door,6,Lee")
    == ["A,door,6 payee Ann>Lee"]
  expect found("A,,10,Ann", "A,door,6,Ann A,paint,4") == ["A,paint,4 payee Ann>"]
}

test "a record is compared even if its amount is wrong, it's doubled or an output is open" {
  var run = stage_run("A,,2,Bob A,,2,Bob")
  run.main.is_closed = false
  expect made(watched, "A,,1,Ann\n", run).map(change => brief(change))
    == ["A,,2 payee Ann>Bob", "A,,2 payee Ann>Bob"]
}

test "a record with no source, or several, is skipped" {
  expect found(each("", "B,,1,Ann", "A,door,1,Ann", "A,,x,Ann"), "A,,1,Bob A,hood,1,Bob") == []
  expect found("A,,1,Ann A,,1,{each("Ann", "Eve")}", "A,,1,Bob A,door,1,Bob") == []
  expect found("A,,1,Ann A,door,1,Eve", "A,door,1,Ann A,door,1,Eve A,door,1,Bob") == []
}

test "damage to one item doesn't hide a change to another" {
  expect found("A,door,1,Ann A,door,1,Ann A,hood,1,Ann", "A,door,1,Bob A,hood,1,Bob")
    == ["A,hood,1 payee Ann>Bob"]
}

test "a line that isn't a record has no changes" {
  expect found("A,,1,Ann", each("A,,1.0,Bob", `A,,1,"Bob`, "A")) == []
}

// A slow model, from README.md's "Watching fields". There are few names, so that records often
// share them.
type Number = a | b
type Part = whole | door | paint

table Cell    | written: Str | value: Str {
  empty       | ""           | ""
  ann         | "Ann"        | "Ann"
  quoted_ann  | `"Ann"`      | "Ann"
  with_comma  | `"Ann,Lee"`  | "Ann,Lee"
  half_quoted | `"Ann"Lee`   | `"Ann"Lee`
}

data Line { number: Number, part: Part, cents: u8, cells: List<Cell> }

fn Line.front(self) -> Text {
  "{@number.name},{if @part is :whole { "" } else { @part.name }},{@cents}"
}

fn Line.value(self, position: Int) -> Text { @cells.get(position - 4)?.value else "" }

fn written(lines: [Line]) -> Text {
  lines.map(line => line.front() + line.cells.map(cell => ",{cell.written}").join("")).join(" ")
}

test "the changes are those of a slow model" (
  sent: List<Line>,
  main: List<Line>,
  reject: List<Line>,
) {
  var expected = List<Text>()
  for line in main + reject {
    sources = sent.filter(each => {
      each.number == line.number and (each.part == line.part or each.part is :whole)
    })

    [source] = sources else continue
    for field in watched {
      (from, to) = (source.value(field.position), line.value(field.position))
      if from != to { expected.push("{line.front()} {field.name} {from}>{to}") }
    }
  }

  expect found(written(sent), written(main), written(reject)) == expected
}
