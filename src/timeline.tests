fn during(start: Second, end: Second) -> Block {
  Block { machines: blocks.ranges_of([0]), time: Span { start, end } }
}

test "a fault is found however long before the job it began, and a distant one isn't" {
  faults = [during(900, 901), during(0, max_second), during(0, 10), during(497, 501)]
  expect of(faults).near(Span { start: 500, end: 600 }).sorted() == [1, 3]
  expect of([]).near(Span { start: 0, end: max_second }).is_empty()
}
