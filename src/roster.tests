import ./blocks { Machine, Span }

fn on(machines: [Int]) -> Block {
  Block {
    machines: blocks.ranges_of(machines.map(n => Machine(n))),
    time: Span { start: 0, end: 1 },
  }
}

test "a scattered fault is kept just if it has one of the run's machines, and a wide one always is" (
  scattered: [[u8; 4]; 9],
  used: [u8; 8],
) {
  faults =
    scattered.map(machines => on(machines.map(n => Int(n)))) + [on(List.filled_by(99, n => Int(n)))]
  kept = of(faults).narrow(List.filled_by(10, n => n), on(used.map(n => Int(n))))
  for position, machines in scattered {
    expect kept.has(position) == machines.any(n => used.has(n))
  }

  expect kept.has(9)
}
