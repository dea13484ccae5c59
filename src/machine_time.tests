import ./blocks { Range }
import ./fixtures { block }

test "overlapping blocks count a machine-second once" {
  expect machine_seconds([]) == 0
  expect machine_seconds([block([1, 2], 10, 20)]) == 20
  expect machine_seconds([block([1, 2], 10, 20), block([1, 2], 10, 20)]) == 20
  expect machine_seconds([block([2, 3], 15, 30), block([1, 2], 10, 20)]) == 10 + 20 + 15
  expect machine_seconds([block([1], 0, 100), block([1], 10, 20), block([1], 50, 110)]) == 110
}

test "every machine for all time still fits" {
  whole = Block {
    machines: [Range { first: 0, last: max_machines - 1 }],
    time: Span { start: 0, end: max_second },
  }

  expect machine_seconds([whole, whole]) == 253_402_300_799_000_000
}
