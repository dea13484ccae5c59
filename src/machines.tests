fn enrolled(edit state: State, list: Str) -> List<Range> {
  enroll(edit state, read_machines("machines", list))
}

test "a machine keeps its number, and neighbors get one range" {
  var state = State {}
  expect enrolled(edit state, "cn[1-12]") == [Range { first: 0, last: 11 }]
  expect enrolled(edit state, "cn[9-13]") == [Range { first: 8, last: 12 }]
  expect enrolled(edit state, "CN1,cn01")
    == [Range { first: 0, last: 0 }, Range { first: 13, last: 13 }]
}

test "numbers lead back to the same names" (lists: List<List<u8>>) {
  var state = State {}
  for list in lists {
    names = Set.of(list.map(number => "cn{number}")).keys().sorted()
    ranges = enroll(edit state, names)
    expect names_of(state, ranges) == names
  }
}
