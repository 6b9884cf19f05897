fn whole(cents: Int) -> Record { Record { number: "A", item: "", cents } }
fn item(name: Str, cents: Int) -> Record { Record { number: "A", item: name, cents } }

test "records may come out in any order" {
  items = [item("door", 60), item("paint", 40)]
  expect faults(items, items.reversed(), each(false, true)) == []
}

test "a claim that's dropped, doubled, altered or made up" {
  may_split = each(false, true)
  expect faults([whole(100)], [], may_split) == [:missing(whole(100))]
  expect faults([whole(100)], [whole(100), whole(100)], may_split) == [:doubled(whole(100))]
  expect faults([whole(100)], [whole(99)], may_split) == [:altered(whole(100), whole(99))]
  expect faults([], [whole(100)], may_split) == [:invented(whole(100))]
}

test "a claim for nothing is followed like any other" {
  expect faults([whole(0)], [], true) == [:missing(whole(0))]
  expect faults([whole(0)], [whole(0), whole(0)], true) == [:doubled(whole(0))]
}

test "a split has to be allowed, and add up to the cent" {
  items = [item("door", 150), item("deductible", -50)]
  expect faults([whole(100)], items, true) == []
  expect faults([whole(100)], items, false) == [:forbidden_split]
  expect faults([whole(101)], items, true) == [:bad_total(101, 100)]
  expect faults([whole(99)], items, true) == [:bad_total(99, 100)]
}

test "a total can't wrap around to the right amount" {
  most = Int.max_value()
  expect faults([whole(0)], [item("a", most), item("b", most), item("c", 2)], true)
    == [:bad_total(0, 18_446_744_073_709_551_616)]
}

test "a doubled item doesn't make up for a lost one of the same amount" {
  door = item("door", 50)
  paint = item("paint", 50)
  expect faults([door, paint], [door, door], true) == [:doubled(door), :missing(paint)]
  expect faults([whole(100)], [door, door], true) == [:doubled(door), :bad_total(100, 50)]
}

test "cents can't move from one item to another" {
  expect faults([item("a", 60), item("b", 40)], [item("a", 40), item("b", 60)], true)
    == [:altered(item("a", 60), item("a", 40)), :altered(item("b", 40), item("b", 60))]
}

test "a claim that comes out both whole and as items is doubled" {
  expect faults([whole(100)], [whole(100), item("door", 100)], true)
    == [:doubled(item("door", 100))]
}

test "items aren't split again or joined" {
  door = item("door", 100)
  expect faults([door], [item("glass", 100)], true)
    == [:invented(item("glass", 100)), :missing(door)]
  expect faults([door], [whole(100)], true) == [:invented(whole(100)), :missing(door)]
}

test "a stage isn't blamed for a claim that arrived doubled" {
  twice = [whole(100), whole(100)]
  door = item("door", 60)
  paint = item("paint", 40)
  expect faults(twice, twice, false) == []
  expect faults(twice, [door, paint, door, paint], true) == []
  expect faults(twice, [door, whole(100), paint], true) == []
  expect faults([whole(100), door], [door, door, paint], true) == []
}
