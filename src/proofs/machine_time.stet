part of machine_time

// The meter has counted just what `done` covers. From `now` on, that's the time up to `until`.
spec fn is_metered(meter: Meter, done: [Block], machine: Int, now: Int) -> Bool {
  meter.seconds == seconds_on(done, machine) and every second in now..max_second {
    is_covered(done, machine, second) == (second < meter.until)
  }
}

// If `more` covers what `done` does and the new seconds from `from` to `to`, its count is that much
// higher.
proof fn new_seconds(done: [Block], more: [Block], machine: Int, from: Int, to: Int, limit: Int) {
  require 0 <= from <= to and 0 <= limit
  require every second in 0..limit {
    if from <= second < to {
      is_covered(more, machine, second) and not is_covered(done, machine, second)
    } else {
      is_covered(more, machine, second) == is_covered(done, machine, second)
    }
  }

  claim range_list(0, limit).count(second => is_covered(more, machine, second))
    == range_list(0, limit).count(second => is_covered(done, machine, second))
      + min(to, limit)
      - min(from, limit)
  decreases limit

  if limit > 0 { new_seconds(done, more, machine, from, to, limit - 1) }
}

proof fn one_more_block(
  before: Meter,
  after: Meter,
  done: [Block],
  block: Block,
  machine: Int,
  now: Int,
) {
  require is_metered(before, done, machine, now) and now <= block.time.start
  require after == if includes(block.machines, machine) { before.after(block.time) } else { before }
  claim is_metered(after, done + [block], machine, block.time.start)

  if after != before {
    new_seconds(
      done,
      done + [block],
      machine,
      max(block.time.start, before.until),
      block.time.end,
      max_second,
    )
  }
}

spec fn are_metered(meters: [Meter], done: [Block], now: Int) -> Bool {
  meters.size <= max_machines
    and (every machine, meter in meters { is_metered(meter, done, machine, now) })
    and every block in done {
      every range in block.machines { range.last < meters.size }
    }
}

proof fn all_take_a_block(before: [Meter], after: [Meter], done: [Block], block: Block, now: Int) {
  require are_metered(before, done, now), now <= block.time.start, after.size == before.size
  require every range in block.machines { range.last < before.size }
  require every machine, meter in before {
    after[machine]
      == if includes(block.machines, machine) { meter.after(block.time) } else { meter }
  }

  claim are_metered(after, done + [block], block.time.start)

  prove every machine, meter in after {
    is_metered(meter, done + [block], machine, block.time.start)
  } by {
    one_more_block(before[machine], meter, done, block, machine, now)
  }
}

proof fn meters_add_up(meters: [Meter], all: [Block]) {
  require meters.size <= max_machines
  require every machine in 0..meters.size { meters[machine].seconds == seconds_on(all, machine) }
  require every machine in meters.size..max_machines { seconds_on(all, machine) == 0 }
  claim meters.sum(meter => meter.seconds)
    == range_list(0, max_machines).sum(machine => seconds_on(all, machine))

  range_list_join(0, meters.size, max_machines)
}
