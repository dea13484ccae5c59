import ./fixtures { block }

test "neighboring machines make one range" {
  expect ranges_of([7, 2, 1, 3, 2]) == [Range { first: 1, last: 3 }, Range { first: 7, last: 7 }]
}

test "an overlap takes both a machine and a moment" {
  job = block([1, 2, 3], 100, 200)
  expect overlap(job, block([3, 4], 150, 300)) == block([3], 150, 200)
  expect overlap(job, block([4], 100, 200)) is none
  expect overlap(job, block([], 100, 200)) is none
  expect overlap(job, block([1], 300, 400)) is none
}

test "spans that only touch share no moment" {
  job = block([1], 100, 200)
  expect overlap(job, each(block([1], 0, 100), block([1], 200, max_second))) is none
  expect overlap(job, block([1], 199, max_second)) == block([1], 199, 200)
  expect overlap(job, block([1], 0, 101)) == block([1], 100, 101)
}

test "an overlap has the machines that are in both blocks" (ours: List<u8>, theirs: List<u8>) {
  (a, b) = (ours.map(n => Machine(n)), theirs.map(n => Machine(n)))
  both = a.filter(machine => b.has(machine))
  found = overlap(block(a, 0, 1), block(b, 0, 1))
  expect share_a_machine(block(a, 0, 1), block(b, 0, 1)) == not both.is_empty()
  expect (found?.machines else []) == ranges_of(both)
}
