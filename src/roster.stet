// Finds the faults that may share a machine with a job. Machines are numbered as they're first
// named, so neighbors can have scattered numbers. Comparing two blocks of those takes a step for
// each machine, which is too slow to do for every job and fault.
import bitset { BitSet }
import ./blocks { Block, Range, includes, share_a_moment_on_a_machine }

// `faults_on` has, under each machine's number, the positions of the faults that are `listed` and
// name it. `longest` is the size of the longest of those lists.
pub type Roster { faults_on: List<List<u32>>, listed: BitSet, longest: Size }

spec fn is_on(faults_on: [List<u32>], machine: Int, position: Int) -> Bool {
  faults_on.get(machine) is some(positions) and any each in positions { each == position }
}

spec fn are_listed(faults_on: [List<u32>], listed: BitSet, faults: [Block]) -> Bool {
  every position, fault in faults {
    every machine: Int {
      if listed.has(position) and includes(fault.machines, machine) {
        is_on(faults_on, machine, position)
      }
    }
  }
}

pub spec fn Roster.is_of(self, faults: [Block]) -> Bool {
  opaque

  are_listed(@faults_on, @listed, faults)
}

// Visiting each of this block's machines costs little more than visiting its ranges.
fn is_scattered(block: Block) -> Bool {
  block.machines.sum(range => range.last - range.first + 1) <= 8 * block.machines.size
}

pub fn of(faults: [Block]) -> Roster {
  claim result.is_of(faults)

  var faults_on = List<List<u32>>(), listed = BitSet.new()
  for position, fault in faults {
    if not is_scattered(fault) { continue }
    add_fault(edit faults_on, u32(position), fault.machines)
    listed.add(position)
  }

  longest = faults_on.max_by(positions => positions.size)?.size else 0
  Roster { faults_on, listed, longest }
}

fn add_fault(edit faults_on: List<List<u32>>, position: u32, machines: [Range]) {
  claim every machine: Int, other: Int {
    if is_on(old faults_on, machine, other) { is_on(faults_on, machine, other) }
  }

  claim every machine: Int {
    if includes(machines, machine) { is_on(faults_on, machine, position) }
  }

  for range in machines {
    faults_on.grow_to(range.last + 1, [])
    for next in range.first..range.last + 1 { faults_on[next].push(position) }
  }
}

// Leaves out some of the faults at these positions, but none that the run met.
pub fn Roster.narrow(self, take positions: List<Size>, run: Block) -> List<Size> {
  claim every faults: List<Block> {
    if @is_of(faults) { keeps_those_met(old positions, result, faults, run) }
  }

  // Searching a fault for a machine costs about as much as reading eight of a list's entries, most
  // of which may be from other times.
  if @longest >= 8 * positions.size or not is_scattered(run) { return positions }

  named = @faults_on_any(run.machines)
  positions.filter(position => named.has(position) or not @listed.has(position))
}

pub spec fn keeps_those_met(before: [Size], after: [Size], faults: [Block], run: Block) -> Bool {
  every position, fault in faults {
    if before.has(position) and share_a_moment_on_a_machine(run, fault) { after.has(position) }
  }
}

fn Roster.faults_on_any(self, machines: [Range]) -> BitSet {
  claim every machine: Int, position: Int {
    if includes(machines, machine) and is_on(@faults_on, machine, position) { result.has(position) }
  }

  var named = BitSet.new()
  for range in machines {
    for next in range.first..range.last + 1 {
      if @faults_on.get(next) is some(positions) { add_each(edit named, positions) }
    }
  }

  named
}

fn add_each(edit named: BitSet, positions: [u32]) {
  claim every position: Int {
    named.has(position) == ((old named).has(position) or any each in positions { each == position })
  }

  for each in positions { named.add(each) }
}
