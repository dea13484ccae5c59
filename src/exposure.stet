// What faults did to the jobs that ran into them.
import json { Json }
import ./blocks { Block, includes, Second, max_machines, max_second, share_a_moment_on_a_machine }
import ./machine_time { Meters, area, is_covered, machine_seconds, seconds_on }

part proofs/exposure

pub fn is_exposed(run: Block, fault: Block) -> Bool {
  claim result == share_a_moment_on_a_machine(run, fault)

  (start, end) = (max(run.time.start, fault.time.start), min(run.time.end, fault.time.end))
  prove every machine: Int {
    if start < end and includes(run.machines, machine) and includes(fault.machines, machine) {
      run.covers(machine, start) and fault.covers(machine, start)
    }
  }

  start < end and blocks.share_a_machine(run, fault)
}

pub spec fn exposed_on(runs: [Block], faults: [Block], machine: Int) -> Int {
  range_list(0, max_second).count(second => {
    is_covered(runs, machine, second) and is_covered(faults, machine, second)
  })
}

// Returns how many pairs of a machine and a second were both in use by the run and faulty.
pub fn exposed_seconds_of(run: Block, faults: [Block]) -> Int {
  claim result == range_list(0, max_machines).sum(machine => exposed_on([run], faults, machine))
  claim 0 <= result <= area([run])

  var shared = List<Block>()
  for at, fault in faults {
    invariant every machine: Int, second: Int {
      is_covered(shared, machine, second)
        == (run.covers(machine, second) and is_covered(faults[..at], machine, second))
    }

    if blocks.overlap(run, fault) is some(both) { shared.push(both) }
  }

  machine_seconds(shared)
}

pub spec fn are_among(part: [Block], all: [Block]) -> Bool {
  every machine: Int, second: Int {
    if is_covered(part, machine, second) { is_covered(all, machine, second) }
  }
}

// Machine-seconds. `exposed` is the part of `direct` that was on a faulty machine while it was
// faulty. Where a direct job and a downstream one shared a machine, that time is only in `direct`.
// `discarded` is the part of `total` that was used by jobs that their owners have discarded.
pub data Totals is Json { exposed: Int, direct: Int, downstream: Int, total: Int, discarded: Int }

// Adds up affected runs one at a time, since together they may not fit in a report's memory.
pub type Ledger {
  pub readonly direct: Meters,
  pub readonly all: Meters,
  pub readonly discarded: Meters,
  pub readonly faults: List<Block>,  // in order of their starts
  faults_begun: Size,
  direct_or_faulty: Meters,  // the direct runs, and the faults that have begun
}
  claim @faults_begun <= @faults.size
  claim are_together(@direct_or_faulty.added, @direct.added, @faults[..@faults_begun])
  claim are_among(@direct.added, @all.added) and are_among(@discarded.added, @all.added)

pub fn Ledger.new(faults: [Block]) -> Ledger {
  claim are_among(faults, result.faults) and are_among(result.faults, faults)
  claim result.direct.added.size == 0 and result.all.added.size == 0
  claim result.discarded.added.size == 0

  Ledger {
    direct: Meters(),
    all: Meters(),
    discarded: Meters(),
    faults: faults.sorted_by(fault => fault.time.start),
    faults_begun: 0,
    direct_or_faulty: Meters(),
  }
}

// This is the ledger `before`, with one more run.
pub spec fn Ledger.follows(
  self,
  before: Ledger,
  run: Block,
  is_direct: Bool,
  is_discarded: Bool,
) -> Bool {
  @faults == before.faults
    and @all.added == before.all.added + [run]
    and @direct.added == (if is_direct { before.direct.added + [run] } else { before.direct.added })
    and @discarded.added
      == if is_discarded { before.discarded.added + [run] } else { before.discarded.added }
}

// Runs have to come in order of their starts.
pub fn Ledger.add(edit self, run: Block, is_direct: Bool, is_discarded: Bool) {
  claim @follows(old self, run, is_direct, is_discarded)

  @begin_faults(run.time.start)
  @all.add(run)
  if is_discarded { @discarded.add(run) }
  if is_direct {
    @direct.add(run)
    @direct_or_faulty.add(run)
  }
}

fn Ledger.begin_faults(edit self, now: Second) {
  claim if now == max_second { @faults_begun == @faults.size }

  while @faults.get(@faults_begun) is some(fault) and fault.time.start <= now {
    @direct_or_faulty.add(fault)
    @faults_begun += 1
  }
}

pub spec fn Totals.are_of(self, ledger: Ledger) -> Bool {
  @exposed == range_list(0, max_machines)
      .sum(machine => exposed_on(ledger.direct.added, ledger.faults, machine))
    and @direct == area(ledger.direct.added)
    and @total == area(ledger.all.added)
    and @discarded == area(ledger.discarded.added)
    and @direct + @downstream == @total
}

pub fn Ledger.totals(take self) -> Totals {
  claim result.are_of(old self)

  // However many notices there are, nobody loses more time than they used.
  claim 0 <= result.exposed <= result.direct <= result.total

  // No more time is asked back than the affected jobs used.
  claim 0 <= result.discarded <= result.total

  @begin_faults(max_second)
  proof part_is_no_more(@direct.added, @all.added)
  (direct, total) = (@direct.machine_seconds(), @all.machine_seconds())

  // The sum of the two counts the shared time twice, and the two together count it once. So this
  // never has to pair each run with each fault.
  proof shared_area(@direct.added, @faults, @direct_or_faulty.added)
  proof shared_is_part(@direct.added, @faults)
  exposed = direct + machine_seconds(@faults) - @direct_or_faulty.machine_seconds()
  Totals {
    exposed,
    direct,
    downstream: total - direct,
    total,
    discarded: @discarded.machine_seconds(),
  }
}
