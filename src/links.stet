// Links from job to job, packed into one list, since a report may hold tens of millions of them.
import bitset { BitSet }
import graph { Graph }

part proofs/links

// A job's links are from its place in `bounds` up to the next job's.
pub type Links { bounds: List<u32> = [0], all: List<u32> = [] }
  claim are_bounds(@bounds, @all.size)

pub fn Links.new() -> Links {
  claim result.job_count() == 0

  Links {}
}

pub fn Links.job_count(self) -> Size { @bounds.size - 1 }

pub spec fn Links.has(self, from: Int, to: Int) -> Bool {
  opaque

  0 <= from < @bounds.size - 1
    and any at in Int(@bounds[from])..Int(@bounds[from + 1]) { @all[at] == to }
}

pub fn Links.of(self, from: Size) -> [u32] {
  claim from < @job_count()
  claim every to in result { @has(from, to) }
  claim every to: Int {
    if @has(from, to) {
      any each in result { each == to }
    }
  }

  @all[@bounds[from]..@bounds[from + 1]]
}

// Adds the next job, which is linked to these.
pub fn Links.push(edit self, linked: [Size]) {
  claim @job_count() == (old self).job_count() + 1
  claim every from in 0..(old self).job_count() {
    every to: Int { @has(from, to) == (old self).has(from, to) }
  }

  claim every to: Int {
    @has((old self).job_count(), to) == any each in linked { each == to }
  }

  for to in linked { @all.push(u32(to)) }
  @bounds.push(u32(@all.size))
}

pub fn Links.reversed(self) -> Links {
  claim result.job_count() == @job_count()
  claim every from: Int, to: Int { result.has(to, from) == @has(from, to) }

  bounds = bounds_by_count(@all, @job_count())
  var all = List.filled(@all.size, u32(0)), next = copy bounds
  for from in 0..@job_count() {
    for at in Int(@bounds[from])..Int(@bounds[from + 1]) {
      // Each link so far has been put under the job that it leads to, and nothing else has.
      invariant is_reversed_up_to(self, at, bounds, next, all)

      spec (next_before, all_before) = (next, all)
      to = @all[at]
      all[next[to]] = u32(from)
      next[to] += 1
      proof one_more_reversed(self, from, at, bounds, next_before, all_before, next, all)
    }
  }

  reversed = Links { bounds, all }
  proof all_are_reversed(self, reversed, next)
  reversed
}

// Returns bounds that give each job a place for each time that it's in `all`.
fn bounds_by_count(all: [u32], job_count: Size) -> List<u32> {
  claim result.size == job_count + 1 and are_bounds(result, all.size) and have_room(result, all)

  var counts = List.filled(job_count, u32(0))
  for at, to in all {
    invariant counts.sum() == at and every done in all[..at] { done < job_count }
    invariant every job, count in counts { count == times_in(all[..at], job) }

    counts[to] += 1
  }

  var bounds: List<u32> = [0]
  for job, count in counts {
    invariant bounds.size == job + 1 and are_bounds(bounds, counts[..job].sum())

    bounds.push(bounds[job] + count)
  }

  bounds
}

pub spec fn has_every_start(order: [u32], starts: BitSet, job_count: Int) -> Bool {
  every job in 0..job_count {
    if starts.has(job) {
      any each in order { each == job }
    }
  }
}

// Returns the jobs to which links lead from `starts`. Cycles aside, each comes after those that
// it's linked to.
pub fn Links.postorder(self, starts: BitSet) -> List<u32> {
  claim has_every_start(result, starts, @job_count())

  copied = Graph.filled_by(@job_count(), (edges, from) => {
    for to in @of(from) { edges.add(to) }
  })

  // allow(slow-guard): it looks at each start once, as the search itself does.
  copied.postorder(starts.list().map(job => Int(job)))
}
