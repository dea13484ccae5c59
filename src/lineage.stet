// How results flow from job to job. Jobs are numbered from 0 here, and `inputs[job]` lists those
// that supplied its input. Records can arrive in any order, so nothing rules out a cycle.
import bitset { BitSet }

// A job with 0 steps is one of `starts`, and any other is linked from a job with one step fewer.
// Following those links back always ends at a start, so a cycle can't vouch for itself.
pub spec fn has_reason(steps: [Size?], links: [List<Size>], starts: [Size], job: Int) -> Bool {
  count = steps[job] else return true
  if count == 0 {
    return any start in starts { start == job }
  }

  any from, linked in links {
    steps[from] is some(n) and n == count - 1 and any to in linked { to == job }
  }
}

// Returns how many links lead from one of `starts` to each job, or none where there's no way.
pub fn steps_from(starts: [Size], links: [List<Size>]) -> List<Size?> {
  claim result.size == links.size
  claim every start in starts { result.get(start) == some(some(0)) }
  claim every from, linked in links {
    if result[from] is not none {
      every to in linked { result.get(to) is some(some(_)) }
    }
  }

  claim every job in 0..links.size { has_reason(result, links, starts, job) }

  var steps = List<Size?>.filled(links.size, none), queue = copy starts
  for at, start in starts {
    invariant every done in starts[..at] { steps.get(done) == some(some(0)) }

    steps[start] = 0
  }

  var head = 0
  while head < queue.size {
    // This is why the search is complete once the queue runs out.
    invariant every done in queue[..head] {
      every next in links[done] { steps.get(next) is some(some(_)) }
    }

    from = queue[head]
    count = steps[from] else panic("a job is reached before it's queued")
    for at, to in links[from] {
      invariant steps[from] == some(count)
      invariant every job in 0..links.size { has_reason(steps, links, starts, job) }
      invariant every job, known in steps {
        if known is not none { queue.has(job) }
      }

      invariant every done in queue[..head] {
        every next in links[done] { steps.get(next) is some(some(_)) }
      }

      invariant every next in links[from][..at] { steps.get(next) is some(some(_)) }

      if steps[to] is none {
        steps[to] = count + 1
        queue.push(to)
      }
    }

    head += 1
  }

  steps
}

// Returns, for each job, those that used its results.
fn users_of(inputs: [List<Size>]) -> List<List<Size>> {
  claim result.size == inputs.size
  claim every job, used in inputs {
    every input in used { input < inputs.size and result[input].has(job) }
  }

  claim every input, users in result {
    every job in users { job < inputs.size and inputs[job].has(input) }
  }

  var users = List.filled(inputs.size, List<Size>())
  for job, used in inputs {
    for next in used { users[next].push(job) }
  }

  users
}

// Returns how many steps downstream of an exposed job each job is, or none if it isn't affected.
pub fn steps_downstream(exposed: [Size], inputs: [List<Size>]) -> List<Size?> {
  claim result.size == inputs.size
  claim every job, steps in result { (steps == some(0)) == exposed.has(job) }

  // Nobody who used an affected job's results goes unwarned.
  claim every job, used in inputs {
    every input in used {
      if result[input] is not none { result[job] is not none }
    }
  }

  // Nobody is warned without a chain of inputs that leads back to an exposed job.
  claim every job, steps in result {
    if steps is some(count) and count > 0 {
      any input in inputs[job] { result[input] is some(n) and n == count - 1 }
    }
  }

  steps_from(exposed, users_of(inputs))
}

// What `users_of` gives, packed into one list, since a report may follow each link hundreds of
// times. A job's users are from its place in `bounds` up to the next job's.
pub type Users { bounds: List<u32>, all: List<u32> }

pub fn Users.new(inputs: [List<Size>]) -> Users {
  var bounds: List<u32> = [0], all = List<u32>()
  for users in users_of(inputs) {
    for user in users { all.push(u32(user)) }
    bounds.push(u32(all.size))
  }

  Users { bounds, all }
}

// Returns the jobs to which results flow from one of `starts`, by way of none of `stops`. That
// includes a chain's two ends. A report can keep thousands of these, so each takes a bit for a job.
pub fn Users.flow(self, take starts: BitSet, stops: BitSet) -> BitSet {
  starts.remove_all(stops)
  var waiting = starts.list(), reached = starts
  while waiting.pop() is some(from) {
    for user in @all[@bounds[from]..@bounds[from + 1]] {
      if not stops.has(user) and reached.add(user) { waiting.push(user) }
    }
  }

  reached
}
