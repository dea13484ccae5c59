fn inputs_from(lists: [List<Size>]) -> Inputs {
  var inputs = Inputs()
  for list in lists { inputs.push(list) }
  inputs
}

fn affected_by(exposed: Size, lists: [List<Size>]) -> List<Size> {
  Consumers(inputs_from(lists)).flow(BitSet.of([exposed]), BitSet.new()).list()
}

test "a fault flows to the jobs that used a result, and never back to an input" {
  expect affected_by(1, [[], [0], [1], [2, 1], [0]]) == [1, 2, 3]
}

test "a cycle is affected only if something leads into it" {
  expect affected_by(0, [[], [0, 2], [1], [4], [3]]) == [0, 1, 2]
}

test "a long chain is followed to its end" {
  inputs = List.filled_by(200_000, job => List.filled(min(job, 1), Size(max(job - 1, 0))))
  expect affected_by(0, inputs).size == 200_000
}

test "results flow around a stop, and neither from it nor through it" {
  consumers = Consumers(inputs_from([[], [0], [0], [1, 2], [1], [3, 6], [5]]))
  expect consumers.flow(BitSet.of([0]), BitSet.of([1])).list() == [0, 2, 3, 5, 6]
  expect consumers.flow(BitSet.of([0]), BitSet.of([1, 2])).list() == [0]
  expect consumers.flow(BitSet.of([0, 6]), BitSet.of([0])).list() == [5, 6]
}

type SmallJob = Int where 0 <= it < 8

fn set_of(jobs: [SmallJob]) -> BitSet { BitSet.of(jobs.map(job => Size(job))) }

test "searches that run at once each find what they would alone" (
  links: List<(SmallJob, SmallJob)>,
  exposed: [SmallJob; 2],
  checked: [[SmallJob; 2]; max_searches],
) {
  var inputs = List.filled(8, List<Size>())
  for (job, input) in links { inputs[job].push(input) }
  (consumers, starts, stops) =
    (Consumers(inputs_from(inputs)), set_of(exposed), checked.map(jobs => set_of(jobs)))
  reached = consumers.flow_each(starts, stops, consumers.latest_first(starts))
  for search, stop in stops {
    alone = consumers.flow(starts, stop)
    for job in 0..8 { expect reached.has(search, job) == alone.has(job) }
  }
}
