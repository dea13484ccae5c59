// What faults did to the jobs that ran into them.
import json { Json }
import ./blocks { Block, max_machines, max_second, share_a_moment_on_a_machine }
import ./machine_time { area, is_covered, machine_seconds, seconds_on }

part proofs/exposure

pub fn is_exposed(run: Block, fault: Block) -> Bool {
  claim result == share_a_moment_on_a_machine(run, fault)

  blocks.overlap(run, fault) is not none
}

pub spec fn exposed_on(runs: [Block], faults: [Block], machine: Int) -> Int {
  range_list(0, max_second).count(second => {
    is_covered(runs, machine, second) and is_covered(faults, machine, second)
  })
}

// Returns how many pairs of a machine and a second were both in use by a run and faulty.
pub fn exposed_seconds(runs: [Block], faults: [Block]) -> Int {
  claim result == range_list(0, max_machines).sum(machine => exposed_on(runs, faults, machine))

  // However many notices there are, nobody loses more time than they used.
  claim 0 <= result <= area(runs)

  // The sum of the two counts the shared time twice, and the two together count it once. So this
  // never has to pair each run with each fault.
  proof shared_area(runs, faults)
  proof shared_is_part(runs, faults)
  machine_seconds(runs) + machine_seconds(faults) - machine_seconds(runs + faults)
}

// The same for one run, which doesn't have to add up the faults that it never met.
pub fn exposed_seconds_of(run: Block, faults: [Block]) -> Int {
  claim result == range_list(0, max_machines).sum(machine => exposed_on([run], faults, machine))
  claim 0 <= result <= area([run])

  var shared = List<Block>()
  for at, fault in faults {
    invariant every machine: Int, second: Int {
      is_covered(shared, machine, second)
        == (run.covers(machine, second) and is_covered(faults[..at], machine, second))
    }

    if blocks.overlap(run, fault) is some(both) { shared.push(both) }
  }

  machine_seconds(shared)
}

pub spec fn are_among(part: [Block], all: [Block]) -> Bool {
  every machine: Int, second: Int {
    if is_covered(part, machine, second) { is_covered(all, machine, second) }
  }
}

// Machine-seconds. `exposed` is the part of `direct` that was on a faulty machine while it was
// faulty. Where a direct job and a downstream one shared a machine, that time is only in `direct`.
// `discarded` is the part of `total` that was used by jobs that their owners have discarded.
pub data Totals is Json { exposed: Int, direct: Int, downstream: Int, total: Int, discarded: Int }

pub fn totals(
  direct_runs: [Block],
  downstream_runs: [Block],
  discarded_runs: [Block],
  faults: [Block],
) -> Totals {
  claim result.exposed
    == range_list(0, max_machines).sum(machine => exposed_on(direct_runs, faults, machine))
  claim result.direct == area(direct_runs)
  claim result.total == area(direct_runs + downstream_runs)
  claim result.discarded == area(discarded_runs)
  claim result.direct + result.downstream == result.total
  claim 0 <= result.exposed <= result.direct <= result.total

  // No more time is asked back than the affected jobs used.
  claim if are_among(discarded_runs, direct_runs + downstream_runs) {
    0 <= result.discarded <= result.total
  }

  all_runs = direct_runs + downstream_runs
  (direct, total) = (machine_seconds(direct_runs), machine_seconds(all_runs))
  Totals {
    exposed: exposed_seconds(direct_runs, faults),
    direct,
    downstream: total - direct,
    total,
    discarded: machine_seconds(discarded_runs),
  }
}
