// Machine time. Both a job and a fault are a block: some machines, for a span of time. Machines go
// by numbers here, so that a job on thousands of them is a few ranges.

pub const max_machines = 1_000_000
pub const max_second = 253_402_300_799  // That's the last second of the year 9999.

pub type Machine = Int where 0 <= it < max_machines
pub type Second = Int where 0 <= it <= max_second  // These count from the start of 1970.

// A range includes both of its ends.
pub data Range { first: Machine, last: Machine } where first <= last

// A span includes its start, and not its end.
pub data Span { start: Second, end: Second } where start < end

pub data Block { machines: List<Range>, time: Span }
  where every i in 1..machines.size { machines[i - 1].last < machines[i].first }

spec fn is_ordered(ranges: [Range]) -> Bool {
  every i in 0..ranges.size {
    every j in 0..i { ranges[j].last < ranges[i].first }
  }
}

pub spec fn includes(ranges: [Range], machine: Int) -> Bool {
  any range in ranges { range.first <= machine <= range.last }
}

pub spec fn Block.covers(self, machine: Int, second: Int) -> Bool {
  includes(@machines, machine) and @time.start <= second < @time.end
}

pub spec fn share_a_moment_on_a_machine(a: Block, b: Block) -> Bool {
  any machine in 0..max_machines {
    any second in 0..max_second { a.covers(machine, second) and b.covers(machine, second) }
  }
}

pub fn ranges_of(machines: [Machine]) -> List<Range> {
  claim every machine: Int {
    includes(result, machine) == any given in machines { given == machine }
  }

  var ranges = List<Range>()
  sorted = machines.sorted()
  for at, next in sorted {
    invariant every machine: Int {
      includes(ranges, machine) == any given in sorted[..at] { given == machine }
    }

    if ranges.last() is some(range) and range.last <= next <= range.last + 1 {
      ranges[ranges.size - 1] = Range { first: range.first, last: next }
    } else {
      ranges.push(Range { first: next, last: next })
    }
  }

  ranges
}

// Both lists can have tens of thousands of ranges, so this doesn't try each pair of them.
fn common_machines(ours: [Range], theirs: [Range]) -> List<Range> {
  proved require is_ordered(theirs)
  claim every machine: Int {
    includes(result, machine) == (includes(ours, machine) and includes(theirs, machine))
  }

  var common = List<Range>()
  for i, a in ours {
    var j = theirs.partition_point(b => b.last < a.first)
    while theirs.get(j) is some(b) and b.first <= a.last {
      invariant every machine: Int {
        includes(common, machine)
          == ((includes(ours[..i], machine) and includes(theirs, machine))
            or (a.first <= machine <= a.last and includes(theirs[..j], machine)))
      }

      common.push(Range { first: max(a.first, b.first), last: min(a.last, b.last) })
      j += 1
    }
  }

  common
}

fn has_any(ours: [Range], theirs: [Range]) -> Bool {
  proved require is_ordered(theirs)
  claim result == any machine: Int { includes(ours, machine) and includes(theirs, machine) }

  for a in ours {
    if theirs.get(theirs.partition_point(b => b.last < a.first)) is some(b) and b.first <= a.last {
      prove includes(ours, max(a.first, b.first)) and includes(theirs, max(a.first, b.first))
      return true
    }
  }

  false
}

pub fn share_a_machine(a: Block, b: Block) -> Bool {
  claim result == any machine: Int {
    includes(a.machines, machine) and includes(b.machines, machine)
  }

  if a.machines.size <= b.machines.size {
    has_any(a.machines, b.machines)
  } else {
    has_any(b.machines, a.machines)
  }
}

// Returns the machine time that's in both blocks, or none if there isn't any.
pub fn overlap(a: Block, b: Block) -> Block? {
  claim (result is not none) == share_a_moment_on_a_machine(a, b)
  claim every machine: Int, second: Int {
    (result is some(both) and both.covers(machine, second))
      == (a.covers(machine, second) and b.covers(machine, second))
  }

  claim if result is some(both) {
    both.machines.size > 0 and every machine: Int {
      includes(both.machines, machine)
        == (includes(a.machines, machine) and includes(b.machines, machine))
    }
  }

  (start, end) = (max(a.time.start, b.time.start), min(a.time.end, b.time.end))
  if start >= end { return none }
  machines = common_machines(a.machines, b.machines)
  if machines.is_empty() { return none }

  prove a.covers(machines[0].first, start) and b.covers(machines[0].first, start)
  Block { machines, time: Span { start, end } }
}
