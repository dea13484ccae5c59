part of links

spec fn are_bounds(bounds: [u32], size: Int) -> Bool {
  bounds.size > 0
    and bounds[0] == 0
    and bounds[bounds.size - 1] == size
    and every j in 0..bounds.size {
      every i in 0..j { bounds[i] <= bounds[j] }
    }
}

spec fn times_in(all: [u32], job: Int) -> Int { all.count(each => each == job) }

spec fn have_room(bounds: [u32], all: [u32]) -> Bool {
  (every to in all { to < bounds.size - 1 })
    and every job in 0..bounds.size - 1 { bounds[job + 1] == bounds[job] + times_in(all, job) }
}

// The first `done` of the links are in `all`, where each job's reach from its bound to its `next`.
spec fn is_reversed_up_to(links: Links, done: Int, bounds: [u32], next: [u32], all: [u32]) -> Bool {
  opaque

  0 <= done <= links.all.size
    and bounds.size == links.bounds.size
    and next.size == bounds.size
    and all.size == links.all.size
    and (every to in 0..bounds.size - 1 {
      next[to] == bounds[to] + times_in(links.all[..done], to)
    })
    and (every to in 0..bounds.size - 1 {
      every place in Int(bounds[to])..Int(next[to]) {
        all.get(place) is some(from) and links.has(from, to)
      }
    })
    and every from in 0..bounds.size - 1 {
      every at in Int(links.bounds[from])..min(Int(links.bounds[from + 1]), done) {
        is_placed(bounds, next, all, links.all[at], from)
      }
    }
}

spec fn is_placed(bounds: [u32], next: [u32], all: [u32], to: Int, from: Int) -> Bool {
  bounds.get(to) is some(first)
    and next.get(to) is some(end)
    and any place in Int(first)..Int(end) { place < all.size and all[place] == from }
}

proof fn one_more_reversed(
  links: Links,
  from: Int,
  at: Int,
  bounds: [u32],
  next_before: [u32],
  all_before: [u32],
  next: [u32],
  all: [u32],
) {
  require are_bounds(bounds, links.all.size), have_room(bounds, links.all)
  require is_reversed_up_to(links, at, bounds, next_before, all_before)
  require 0 <= from < links.bounds.size - 1, links.bounds[from] <= at < links.bounds[from + 1]
  require next.size == next_before.size, all.size == all_before.size
  require every job, end in next { end == next_before[job] + Int(job == links.all[at]) }
  require every place, job in all {
    job == if place == next_before[links.all[at]] { from } else { Int(all_before[place]) }
  }

  claim is_reversed_up_to(links, at + 1, bounds, next, all)

  // No job's links spill into the next job's.
  prove every to in 0..bounds.size - 1 { next[to] <= bounds[to + 1] }

  prove links.has(from, links.all[at]) and all[next_before[links.all[at]]] == from
  prove is_placed(bounds, next, all, links.all[at], from)
  prove every to in 0..bounds.size - 1 {
    every other: Int {
      if is_placed(bounds, next_before, all_before, to, other) {
        is_placed(bounds, next, all, to, other)
      }
    }
  }
}

proof fn all_are_reversed(links: Links, reversed: Links, next: [u32]) {
  require have_room(reversed.bounds, links.all)
  require is_reversed_up_to(links, links.all.size, reversed.bounds, next, reversed.all)
  claim every from: Int, to: Int { reversed.has(to, from) == links.has(from, to) }
}
