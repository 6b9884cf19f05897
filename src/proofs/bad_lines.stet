// Why a set of each line's first fields is enough to tell which bad lines were passed along.
part of audit

spec fn front(fields: [List<u8>], count: Size) -> [List<u8>] {
  if fields.size > count { fields[..count] } else { fields }
}

spec fn are_fronts_of(fronts: Set<Fields>, lines: [List<u8>]) -> Bool {
  (every line in lines { fronts.has(front(line.parts(','), 3)) }) and every fields: Fields {
    if fronts.has(fields) {
      any line in lines { fields == front(line.parts(','), 3) }
    }
  }
}

spec fn has_front(fronts: Set<Fields>, fields: [List<u8>]) -> Bool {
  fronts.has(front(fields, 3)) or fronts.has(front(fields, 2)) or fronts.has(front(fields, 1))
}

proof fn fronts_are_enough(line: [u8], received: [List<u8>], fronts: Set<Fields>) {
  require are_fronts_of(fronts, received)
  claim is_passed_along(line, received) == has_front(fronts, line.parts(','))
}
