// Finds the faults that were near a job in time. Notices never expire, so a report can't compare
// every job with all of them.
import ./blocks { Block, Second, Span, max_second }

// A fault's start, and its position among the faults.
data Entry { start: Second, position: Size }

// Faults of about the same length, in order of their starts. None lasted more than `longest`, so
// one that started that long before a job was over when the job began.
type Shelf { longest: Second, entries: List<Entry> }
  claim every j in 0..@entries.size {
    every i in 0..j { @entries[i].start <= @entries[j].start }
  }

pub type Timeline { shelves: List<Shelf> }

spec fn Shelf.has(self, position: Int, time: Span) -> Bool {
  time.end - time.start <= @longest
    and any entry in @entries { entry.position == position and entry.start == time.start }
}

pub spec fn Timeline.is_of(self, faults: [Block]) -> Bool {
  opaque

  every position, fault in faults {
    any shelf in @shelves { shelf.has(position, fault.time) }
  }
}

pub fn of(faults: [Block]) -> Timeline {
  claim result.is_of(faults)

  var shelves = List<Shelf>(), shorter: Second = 0
  while shorter < max_second {
    invariant every position, fault in faults {
      if fault.time.end - fault.time.start <= shorter {
        any shelf in shelves { shelf.has(position, fault.time) }
      }
    }

    longest = Second(min(4 * shorter + 4, max_second))
    shelf = shelve(faults, shorter, longest)
    if not shelf.entries.is_empty() { shelves.push(shelf) }
    shorter = longest
  }

  Timeline { shelves }
}

// Takes the faults that lasted more than `shorter`, and at most `longest`.
fn shelve(faults: [Block], shorter: Second, longest: Second) -> Shelf {
  claim every position, fault in faults {
    if shorter < fault.time.end - fault.time.start <= longest { result.has(position, fault.time) }
  }

  var entries = List<Entry>()
  for position, fault in faults {
    if shorter < fault.time.end - fault.time.start <= longest {
      entries.push(Entry { start: fault.time.start, position })
    }
  }

  Shelf { longest, entries: entries.sorted_by(entry => entry.start) }
}

// Returns the positions of all the faults that shared a moment with `time`, and of a few others.
pub fn Timeline.near(self, time: Span) -> List<Size> {
  claim every faults: List<Block> {
    if @is_of(faults) { has_all_during(result, faults, time) }
  }

  @shelves.flat_map(shelf => shelf.near(time))
}

pub spec fn has_all_during(positions: [Size], faults: [Block], time: Span) -> Bool {
  every position, fault in faults {
    if fault.time.start < time.end and time.start < fault.time.end { positions.has(position) }
  }
}

fn Shelf.near(self, time: Span) -> List<Size> {
  claim every entry in @entries {
    if time.start - @longest < entry.start < time.end { result.has(entry.position) }
  }

  first = @entries.partition_point(entry => entry.start <= time.start - @longest)
  end = @entries.partition_point(entry => entry.start < time.end)
  @entries[first..end].map(entry => entry.position)
}
