import ./blocks { Machine }
import ./fixtures { block }

test "a scattered fault is kept just if it has one of the run's machines, and a wide one always is" (
  scattered: [[u8; 4]; 9],
  used: [u8; 8],
) {
  faults = scattered.map(machines => block(machines.map(n => Machine(n))))
    + [block(List.filled_by(99, n => Machine(n)))]
  kept = of(faults).narrow(List.filled_by(10, n => n), block(used.map(n => Machine(n))))
  for position, machines in scattered {
    expect kept.has(position) == machines.any(n => used.has(n))
  }

  expect kept.has(9)
}
