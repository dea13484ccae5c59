import ./fixtures { block }

test "a fault is found however long before the job it began, and a distant one isn't" {
  faults = [
    block([0], 900, 901),
    block([0], 0, max_second),
    block([0], 0, 10),
    block([0], 497, 501),
  ]
  expect of(faults).near(Span { start: 500, end: 600 }).sorted() == [1, 3]
  expect of([]).near(Span { start: 0, end: max_second }).is_empty()
}
