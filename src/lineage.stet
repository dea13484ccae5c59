// How results flow from job to job. Jobs are numbered from 0 here, and `inputs[job]` lists those
// that supplied its input. Records can arrive in any order, so nothing rules out a cycle.
import bitset { BitSet }
import graph { Graph }
import ./affected { Chain }

part proofs/lineage

// A job with 0 steps is one of `starts`, and any other is linked from a job with one step fewer.
// Following those links back always ends at a start, so a cycle can't vouch for itself.
pub spec fn has_reason(steps: [Size?], links: [List<Size>], starts: [Size], job: Int) -> Bool {
  count = steps[job] else return true
  if count == 0 {
    return any start in starts { start == job }
  }

  any from, linked in links {
    steps[from] is some(n) and n == count - 1 and any to in linked { to == job }
  }
}

// Returns how many links lead from one of `starts` to each job, or none where there's no way.
pub fn steps_from(starts: [Size], links: [List<Size>]) -> List<Size?> {
  claim result.size == links.size
  claim every start in starts { result.get(start) == some(some(0)) }
  claim every from, linked in links {
    if result[from] is not none {
      every to in linked { result.get(to) is some(some(_)) }
    }
  }

  claim every job in 0..links.size { has_reason(result, links, starts, job) }

  var steps = List<Size?>.filled(links.size, none), queue = copy starts
  for at, start in starts {
    invariant every done in starts[..at] { steps.get(done) == some(some(0)) }

    steps[start] = 0
  }

  var head = 0
  while head < queue.size {
    // This is why the search is complete once the queue runs out.
    invariant every done in queue[..head] {
      every next in links[done] { steps.get(next) is some(some(_)) }
    }

    from = queue[head]
    count = steps[from] else panic("a job is reached before it's queued")
    for at, to in links[from] {
      invariant steps[from] == some(count)
      invariant every job in 0..links.size { has_reason(steps, links, starts, job) }
      invariant every job, known in steps {
        if known is not none { queue.has(job) }
      }

      invariant every done in queue[..head] {
        every next in links[done] { steps.get(next) is some(some(_)) }
      }

      invariant every next in links[from][..at] { steps.get(next) is some(some(_)) }

      if steps[to] is none {
        steps[to] = count + 1
        queue.push(to)
      }
    }

    head += 1
  }

  steps
}

// Returns, for each job, those that used its results.
fn users_of(inputs: [List<Size>]) -> List<List<Size>> {
  claim result.size == inputs.size
  claim every job, used in inputs {
    every input in used { input < inputs.size and result[input].has(job) }
  }

  claim every input, users in result {
    every job in users { job < inputs.size and inputs[job].has(input) }
  }

  var users = List.filled(inputs.size, List<Size>())
  for job, used in inputs {
    for next in used { users[next].push(job) }
  }

  users
}

// Returns how many steps downstream of an exposed job each job is, or none if it isn't affected.
pub fn steps_downstream(exposed: [Size], inputs: [List<Size>]) -> List<Size?> {
  claim result.size == inputs.size
  claim every job, steps in result { (steps == some(0)) == exposed.has(job) }

  // Nobody who used an affected job's results goes unwarned.
  claim every job, used in inputs {
    every input in used {
      if result[input] is not none { result[job] is not none }
    }
  }

  // Nobody is warned without a chain of inputs that leads back to an exposed job.
  claim every job, steps in result {
    if steps is some(count) and count > 0 {
      any input in inputs[job] { result[input] is some(n) and n == count - 1 }
    }
  }

  steps_from(exposed, users_of(inputs))
}

// What `users_of` gives, packed into one list, since a report may follow each link hundreds of
// times. A job's users are from its place in `bounds` up to the next job's.
pub type Users {
  pub readonly inputs: ProofOnly<List<List<Size>>>,
  bounds: List<u32>,
  all: List<u32>,
}
  claim @bounds.size == @inputs.size + 1
  claim every from in 0..@inputs.size {
    are_users(@inputs, from, @all, @bounds[from], @bounds[from + 1])
  }

pub fn Users.new(inputs: [List<Size>]) -> Users {
  claim result.inputs == inputs

  var bounds: List<u32> = [0], all = List<u32>()
  for done, users in users_of(inputs) {
    invariant bounds.size == done + 1 and bounds[done] == all.size

    spec before = all
    for at, user in users {
      invariant all.size == before.size + at and before.is_prefix_of(all)
      invariant every i in 0..at { all[before.size + i] == users[i] }

      all.push(u32(user))
    }

    proof packed(inputs, done, users, before, all)

    bounds.push(u32(all.size))
  }

  Users { inputs: proof_only(inputs), bounds, all }
}

fn Users.of(self, from: Size) -> [u32] {
  claim from < @inputs.size
  claim every user in result { is_input(@inputs, from, user) }
  claim every job in 0..@inputs.size {
    if is_input(@inputs, from, job) {
      any user in result { user == job }
    }
  }

  @all[@bounds[from]..@bounds[from + 1]]
}

// Going from a job to one of its inputs, `links` times over, can lead from `job` to one of
// `starts`, and touch none of `stops`.
pub spec fn flows_to(
  inputs: [List<Size>],
  starts: BitSet,
  stops: BitSet,
  job: Int,
  links: Int,
) -> Bool {
  decreases links

  if job < 0 or job >= inputs.size or stops.has(job) { return false }
  if links <= 0 { return starts.has(job) }
  any input in inputs[job] { flows_to(inputs, starts, stops, input, links - 1) }
}

pub spec fn is_fed(inputs: [List<Size>], starts: BitSet, stops: BitSet, job: Int) -> Bool {
  opaque

  any chain: Chain {
    chain.links >= 0 and flows_to(inputs, starts, stops, job, chain.links)
  }
}

// Returns the jobs to which results flow from one of `starts`, by way of none of `stops`. That
// includes a chain's two ends. A report can keep thousands of these, so each takes a bit for a job.
pub fn Users.flow(self, starts: BitSet, stops: BitSet) -> BitSet {
  claim every job in 0..@inputs.size { result.has(job) == is_fed(@inputs, starts, stops, job) }

  var reached = copy starts
  reached.remove_all(stops)
  var waiting = reached.list()
  prove every job in 0..@inputs.size {
    if reached.has(job) { is_fed(@inputs, starts, stops, job) }
  }

  while waiting.pop() is some(from) {
    invariant every job in waiting { reached.has(job) }
    invariant is_searched(@inputs, starts, stops, reached)
    invariant every job in 0..@inputs.size {
      if reached.has(job) {
        (any next in waiting { next == job }) or is_followed(@inputs, stops, reached, job)
      }
    }

    users = @of(from)
    for at, user in users {
      invariant reached.has(from) and every job in waiting { reached.has(job) }
      invariant is_searched(@inputs, starts, stops, reached)
      invariant every job in 0..@inputs.size {
        if reached.has(job) and job != from {
          (any next in waiting { next == job }) or is_followed(@inputs, stops, reached, job)
        }
      }

      invariant every done in users[..at] { stops.has(done) or reached.has(done) }

      proof feeds_its_user(@inputs, starts, stops, from, user)
      if not stops.has(user) and reached.add(user) { waiting.push(user) }
    }

    prove is_followed(@inputs, stops, reached, from)
  }

  prove every job: Size, chain: Chain {
    if flows_to(@inputs, starts, stops, job, chain.links) { reached.has(job) }
  } by {
    none_is_missed(@inputs, starts, stops, reached, job, chain.links)
  }

  reached
}

// Returns the jobs to which results flow from `starts`. Cycles aside, each comes before its inputs.
pub fn Users.latest_first(self, starts: BitSet) -> List<u32> {
  claim has_every_start(result, starts, @inputs.size)

  links = Graph.filled_by(@bounds.size - 1, (edges, from) => {
    for user in @of(from) { edges.add(user) }
  })

  // allow(slow-guard): it looks at each start once, as the search itself does.
  links.postorder(starts.list().map(job => Int(job)))
}

// A word for each job has a bit for each search.
pub const max_searches = 64

// The jobs that each of several searches has reached.
pub type Flows { words: List<u64> }

pub fn Flows.has(self, search: Size, job: Size) -> Bool {
  claim result == @has_reached(search, job)

  (@words[job] >> search) & 1 == 1
}

// Does what `flow` would for each of `stops`, all at once. `order` is from `latest_first`, so that
// a job is visited after its inputs, and again only if a cycle brings it another search.
pub fn Users.flow_each(self, starts: BitSet, stops: [BitSet], order: [u32]) -> Flows {
  proved require stops.size <= max_searches, has_every_start(order, starts, @inputs.size)
  claim every search, stop in stops {
    every job in 0..@inputs.size {
      result.has_reached(search, job) == is_fed(@inputs, starts, stop, job)
    }
  }

  passes = searches_that_pass(stops, @bounds.size - 1)
  var words = List.filled_by(passes.size, job => if starts.has(job) { passes[job] } else { 0 })
  var waiting = copy order, is_waiting = List.filled(passes.size, false)
  for at, job in order {
    invariant every other, flag in is_waiting {
      flag == any done in order[..at] { done == other }
    }

    is_waiting[job] = true
  }

  proof searches_begin(@inputs, starts, stops, passes, words)

  while waiting.pop() is some(from) {
    invariant are_searched(@inputs, starts, stops, words)
    invariant every job, flag in is_waiting {
      if flag {
        any next in waiting { next == job }
      } else {
        has_passed_on(@inputs, passes, words, job)
      }
    }

    is_waiting[from] = false
    arrived = words[from]
    users = @of(from)
    for at, user in users {
      invariant words[from] == arrived and are_searched(@inputs, starts, stops, words)
      invariant every job, flag in is_waiting {
        if flag {
          any next in waiting { next == job }
        } else {
          job == from or has_passed_on(@inputs, passes, words, job)
        }
      }

      invariant every done in users[..at] { has_taken(words[done], arrived, passes[done]) }

      grown = words[user] | (arrived & passes[user])
      if grown == words[user] { continue }
      spec before = words
      words[user] = grown
      proof searches_go_on(@inputs, starts, stops, passes, before, words, from, user)
      if not is_waiting[user] {
        is_waiting[user] = true
        waiting.push(user)
      }
    }

    // This is why every search is complete once no job is waiting.
    prove has_passed_on(@inputs, passes, words, from)
  }

  proof searches_end(@inputs, starts, stops, passes, words)
  Flows { words }
}

// Returns, for each job, the searches that don't stop at it.
fn searches_that_pass(stops: [BitSet], job_count: Size) -> List<u64> {
  proved require stops.size <= max_searches
  claim result.size == job_count and are_passes(result, stops)

  var passes = List.filled(job_count, u64.max_value())
  for search, stop in stops {
    invariant every job, word in passes {
      every bit in 0..64 {
        has_bit(word, bit) == not (bit < search and stops[bit].has(job))
      }
    }

    jobs = stop.list()
    for at, job in jobs {
      invariant every other, word in passes {
        every bit in 0..64 {
          has_bit(word, bit)
            == not ((bit < search and stops[bit].has(other))
              or (bit == search and any done in jobs[..at] { done == other }))
        }
      }

      word = passes[job]
      proof bit_is_cleared(word, search)
      passes[job] = word & ~(u64(1) << search)
    }
  }

  passes
}
