import tasks

fn parsed(lines: Str) -> List<Record> { records.parse(lines.replace(" ", "\n")).records }

fn closed(entered: Str, left: Str) -> Discrepancies {
  discrepancies(parsed(entered), parsed(left), may_split: true, outputs_closed: true)
}

fn record(line: Str) -> Record { parsed(line)[0] }

test "claims balance when they come out reordered, with their items interleaved" {
  expect closed("A,,100 B,,70 C,,5", "B,x,30 C,,5 A,x,60 B,y,40 A,y,40").is_empty()
}

test "a lost claim and a duplicated one of the same amount are both reported" {
  expect closed("A,,100 B,,100", "A,,100 A,,100") == Map.of_pairs([
    ("A", [Fault.doubled(record("A,,100"))]),
    ("B", [Fault.missing(record("B,,100"))]),
  ])
}

test "cents can't move from one claim to another" {
  expect closed("A,,100 B,,100", "A,x,101 B,x,99").keys() == ["A", "B"]
}

test "claim numbers are compared as text" {
  expect closed("007,,1", "7,,1") == Map.of_pairs([
    ("007", [Fault.missing(record("007,,1"))]),
    ("7", [Fault.invented(record("7,,1"))]),
  ])
}

test "while an output is open nothing is missing or short, but a double is already a double" {
  found = discrepancies(
    parsed("A,,100 B,,100 C,,100"),
    parsed("B,x,60 C,,100 C,,100"),
    may_split: true,
    outputs_closed: false,
  )
  expect found == Map.of_pairs([
    ("A", [Fault.unsettled]),
    ("B", [Fault.unsettled]),
    ("C", [Fault.doubled(record("C,,100"))]),
  ])
}

test "a claim with very many items takes no longer than many claims" {
  count = 20_000
  items = List.filled_by(count, at => Record { number: "A", item: "part {at}", cents: 1 })
  found = tasks.isolated(limits: tasks.Limits { cpu: :total(5s) }, () => {
    discrepancies(parsed("A,,{count}"), items, true, true).size
      + discrepancies(items, items.reversed(), true, true).size
  })

  expect found == 0
}
