// Adds up machine time, so that a machine-second counts once however many blocks cover it.
import ./blocks { Block, Second, Span, includes, max_machines, max_second }

part proofs/machine_time

pub spec fn is_covered(all: [Block], machine: Int, second: Int) -> Bool {
  any block in all { block.covers(machine, second) }
}

pub spec fn seconds_on(all: [Block], machine: Int) -> Int {
  range_list(0, max_second).count(second => is_covered(all, machine, second))
}

// How many pairs of a machine and a second are in at least one of the blocks.
pub spec fn area(all: [Block]) -> Int {
  range_list(0, max_machines).sum(machine => seconds_on(all, machine))
}

// The seconds that have been counted on one machine, and when the last of them ended.
data Meter { seconds: Second = 0, until: Second = 0 } where seconds <= until

// Spans have to come in order of their starts. Whatever part of one is before `until` has then been
// counted already.
fn Meter.after(self, time: Span) -> Meter {
  if time.end <= @until { return self }
  Meter { seconds: @seconds + (time.end - max(time.start, @until)), until: time.end }
}

fn add_block(edit meters: List<Meter>, block: Block) {
  proved require every range in block.machines { range.last < meters.size }
  claim meters.size == (old meters).size
  claim every machine in 0..meters.size {
    meters[machine]
      == if includes(block.machines, machine) {
        (old meters)[machine].after(block.time)
      } else {
        (old meters)[machine]
      }
  }

  for range in block.machines {
    for next in range.first..range.last + 1 { meters[next] = meters[next].after(block.time) }
  }
}

// Returns a number that's above those of all the block's machines.
fn machine_count(block: Block) -> Size {
  claim result <= max_machines and every range in block.machines { range.last < result }

  block.machines.last().map(range => range.last + 1) else 0
}

// Adds up blocks without keeping them. A machine past the end of `each` has been in none yet.
pub type Meters {
  each: List<Meter> = [],
  pub readonly now: Second = 0,
  pub readonly added: ProofOnly<List<Block>> = proof_only([]),
}
  claim are_metered(@each, @added, @now)

pub fn Meters.new() -> Meters {
  claim result.added.size == 0 and result.now == 0

  Meters {}
}

// Blocks have to come in order of their starts.
pub fn Meters.add(edit self, block: Block) {
  require @now <= block.time.start
  claim @added == old @added + [block] and @now == block.time.start

  @each.grow_to(machine_count(block), Meter {})
  spec before = @each
  add_block(edit @each, block)
  proof all_take_a_block(before, @each, @added, block, @now)
  @now = block.time.start
  @added = proof_only(@added + [block])
}

pub fn Meters.machine_seconds(self) -> Int {
  claim result == area(@added)

  proof meters_add_up(@each, @added)
  @each.sum(meter => meter.seconds)
}

pub fn machine_seconds(all: [Block]) -> Int {
  claim result == area(all)

  in_order = all.sorted_by(block => block.time.start)
  var meters = Meters()
  for at, block in in_order {
    invariant meters.added == in_order[..at]

    meters.add(block)
  }

  prove every machine in 0..max_machines {
    seconds_on(all, machine) == seconds_on(meters.added, machine)
  }

  meters.machine_seconds()
}
