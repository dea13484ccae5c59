import tasks
import ./blocks { Machine }
import ./fixtures { block }

data Run { block: Block, is_direct: Bool = true, is_discarded: Bool = false }

fn totals(runs: [Run], faults: [Block]) -> Totals {
  var ledger = Ledger(faults)
  for run in runs { ledger.add(run.block, run.is_direct, run.is_discarded) }
  ledger.totals()
}

fn exposed_seconds(runs: [Block], faults: [Block]) -> Int {
  totals(runs.map(run => Run { block: run }), faults).exposed
}

test "overlapping notices count a machine-second once" {
  runs = [block([1, 2, 3], 100, 200)]
  expect exposed_seconds(runs, []) == 0
  expect exposed_seconds(runs, [block([1, 9], 0, 150)]) == 50
  expect exposed_seconds(runs, [block([1, 2], 0, 150), block([2, 3], 120, 999)]) == 50 + 100 + 80
}

test "so do jobs that shared a machine" {
  expect exposed_seconds([block([1], 0, 60), block([1], 40, 100)], [block([1], 0, 100)]) == 100
}

test "one notice's machine and another's moment don't add up to an exposure" {
  expect exposed_seconds([block([1], 100, 200)], [block([1], 0, 100), block([2], 100, 200)]) == 0
}

test "time that a downstream job shared with a direct one is counted as direct" {
  runs = [
    Run { block: block([1, 2], 0, 100) },
    Run { block: block([2, 3], 50, 150), is_direct: false },
  ]
  expect totals(runs, [block([1], 90, 999)])
    == Totals { exposed: 10, direct: 200, downstream: 150, total: 350, discarded: 0 }
}

// How 400 blocks cover the same 400 machines for the same 400 seconds.
type Layout = each_has_all | one_for_each_machine | one_for_each_second

fn laid_out(layout: Layout) -> List<Block> {
  all = List.filled_by(400, n => Machine(n))
  List.filled_by(400, n => match layout {
    :each_has_all => block(all, 0, 400)
    :one_for_each_machine => block([Machine(n)], 0, 400)
    :one_for_each_second => block(all, n, n + 1)
  })
}

test "totals need memory for each job and notice, and not for each pair" (
  jobs: Layout,
  notices: Layout,
) {
  runs = laid_out(jobs).map(run => Run { block: run, is_discarded: true })
  faults = laid_out(notices)
  time = tasks.isolated(limits: tasks.Limits { memory: 1 << 20 }, () => totals(runs, faults))
  expect time == Totals {
    exposed: 160_000,
    direct: 160_000,
    downstream: 0,
    total: 160_000,
    discarded: 160_000,
  }
}
