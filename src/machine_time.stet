// Adds up machine time, so that a machine-second counts once however many blocks cover it.
import ./blocks { Block, Second, Span, includes, max_machines, max_second }

part proofs/machine_time

pub spec fn is_covered(all: [Block], machine: Int, second: Int) -> Bool {
  any block in all { block.covers(machine, second) }
}

pub spec fn seconds_on(all: [Block], machine: Int) -> Int {
  range_list(0, max_second).count(second => is_covered(all, machine, second))
}

// How many pairs of a machine and a second are in at least one of the blocks.
pub spec fn area(all: [Block]) -> Int {
  range_list(0, max_machines).sum(machine => seconds_on(all, machine))
}

// The seconds that have been counted on one machine, and when the last of them ended.
data Meter { seconds: Second = 0, until: Second = 0 } where seconds <= until

// Spans have to come in order of their starts. Whatever part of one is before `until` has then been
// counted already.
fn Meter.after(self, time: Span) -> Meter {
  if time.end <= @until { return self }
  Meter { seconds: @seconds + (time.end - max(time.start, @until)), until: time.end }
}

fn add_block(edit meters: List<Meter>, block: Block) {
  proved require every range in block.machines { range.last < meters.size }
  claim meters.size == (old meters).size
  claim every machine in 0..meters.size {
    meters[machine]
      == if includes(block.machines, machine) {
        (old meters)[machine].after(block.time)
      } else {
        (old meters)[machine]
      }
  }

  for range in block.machines {
    for next in range.first..range.last + 1 { meters[next] = meters[next].after(block.time) }
  }
}

// Returns a number that's above those of all the blocks' machines.
fn machine_count(all: [Block]) -> Size {
  claim result <= max_machines
  claim every block in all {
    every range in block.machines { range.last < result }
  }

  var count = 0
  for block in all {
    for range in block.machines { count = max(count, range.last + 1) }
  }

  count
}

pub fn machine_seconds(all: [Block]) -> Int {
  claim result == area(all)

  in_order = all.sorted_by(block => block.time.start)
  var meters = List.filled(machine_count(in_order), Meter {})
  spec size = meters.size
  spec var now = 0
  for at, block in in_order {
    invariant every machine in 0..size { is_metered(meters[machine], in_order[..at], machine, now) }

    spec before = meters
    add_block(edit meters, block)
    prove every machine in 0..size {
      is_metered(meters[machine], in_order[..at + 1], machine, block.time.start)
    } by {
      one_more_block(before[machine], meters[machine], in_order[..at], block, machine, now)
    }

    spec now = block.time.start
  }

  prove every machine in 0..max_machines {
    seconds_on(all, machine) == seconds_on(in_order, machine)
  }

  proof meters_add_up(meters, all)
  meters.sum(meter => meter.seconds)
}
