// How results flow from job to job. Jobs are numbered from 0 here, and `inputs[job]` lists those
// that supplied its input. Records can arrive in any order, so nothing rules out a cycle.
import bitset { BitSet }
import ./affected { Chain }
import ./flows { Flows, is_fence, is_spread, is_within, max_searches }
import ./links { Links, has_every_start }

part proofs/lineage

// The inputs of each job. Claims read them as plain lists.
pub type Inputs { pub readonly lists: ProofOnly<List<List<Size>>>, links: Links }
  claim @links.job_count() == @lists.size
  claim every job in 0..@lists.size {
    every input: Int { @links.has(job, input) == is_input(@lists, input, job) }
  }

pub fn Inputs.new() -> Inputs {
  claim result.lists.size == 0

  Inputs { lists: proof_only([]), links: Links() }
}

pub fn Inputs.job_count(self) -> Size {
  claim result == @lists.size

  @links.job_count()
}

// Adds the next job, which has these inputs.
pub fn Inputs.push(edit self, inputs: List<Size>) {
  claim @lists == old @lists + [inputs]

  @links.push(inputs)
  @lists = proof_only(@lists + [inputs])
}

pub fn Inputs.has_any(self, job: Size, among: BitSet) -> Bool {
  claim job < @lists.size and result == any input in @lists[job] { among.has(input) }

  prove if job < @lists.size {
    every input in @lists[job] { @links.has(job, input) }
  }

  @links.of(job).any(input => among.has(input))
}

// For each job, those that used its results.
pub type Consumers { pub readonly inputs: ProofOnly<List<List<Size>>>, links: Links }
  claim @links.job_count() == @inputs.size
  claim every from: Int, job: Int { @links.has(from, job) == is_input(@inputs, from, job) }

pub fn Consumers.new(inputs: Inputs) -> Consumers {
  claim result.inputs == inputs.lists

  Consumers { inputs: inputs.lists, links: inputs.links.reversed() }
}

// Going from a job to one of its inputs, `length` times over, can lead from `job` to one of
// `starts`, and touch none of `stops`.
pub spec fn flows_to(
  inputs: [List<Size>],
  starts: BitSet,
  stops: BitSet,
  job: Int,
  length: Int,
) -> Bool {
  decreases length

  if job < 0 or job >= inputs.size or stops.has(job) { return false }
  if length <= 0 { return starts.has(job) }
  any input in inputs[job] { flows_to(inputs, starts, stops, input, length - 1) }
}

pub spec fn is_fed(inputs: [List<Size>], starts: BitSet, stops: BitSet, job: Int) -> Bool {
  opaque

  any chain: Chain {
    chain.length >= 0 and flows_to(inputs, starts, stops, job, chain.length)
  }
}

// Returns the jobs to which results flow from one of `starts`, by way of none of `stops`. That
// includes a chain's two ends. A report can keep thousands of these, so each takes a bit for a job.
pub fn Consumers.flow(self, starts: BitSet, stops: BitSet) -> BitSet {
  claim every job in 0..@inputs.size { result.has(job) == is_fed(@inputs, starts, stops, job) }

  var reached = copy starts
  reached.remove_all(stops)
  var waiting = reached.list()
  prove every job in 0..@inputs.size {
    if reached.has(job) { is_fed(@inputs, starts, stops, job) }
  }

  while waiting.pop() is some(from) {
    invariant every job in waiting { reached.has(job) }
    invariant is_searched(@inputs, starts, stops, reached)
    invariant every job in 0..@inputs.size {
      if reached.has(job) {
        (any next in waiting { next == job }) or is_followed(@inputs, stops, reached, job)
      }
    }

    consumers = @links.of(from)
    for at, consumer in consumers {
      invariant reached.has(from) and every job in waiting { reached.has(job) }
      invariant is_searched(@inputs, starts, stops, reached)
      invariant every job in 0..@inputs.size {
        if reached.has(job) and job != from {
          (any next in waiting { next == job }) or is_followed(@inputs, stops, reached, job)
        }
      }

      invariant every done in consumers[..at] { stops.has(done) or reached.has(done) }

      proof feeds_its_consumer(@inputs, starts, stops, from, consumer)
      if not stops.has(consumer) and reached.add(consumer) { waiting.push(consumer) }
    }

    prove is_followed(@inputs, stops, reached, from)
  }

  prove every job: Size, chain: Chain {
    if flows_to(@inputs, starts, stops, job, chain.length) { reached.has(job) }
  } by {
    none_is_missed(@inputs, starts, stops, reached, job, chain.length)
  }

  reached
}

// Returns the jobs to which results flow from `starts`. Cycles aside, each comes before its inputs.
pub fn Consumers.latest_first(self, starts: BitSet) -> List<u32> {
  claim has_every_start(result, starts, @inputs.size)

  @links.postorder(starts)
}

// Does what `flow` would for each of `stops`, all at once. `order` is from `latest_first`.
pub fn Consumers.flow_each(self, starts: BitSet, stops: [BitSet], order: [u32]) -> Flows {
  proved require stops.size <= max_searches, has_every_start(order, starts, @inputs.size)
  claim every search, stop in stops {
    every job in 0..@inputs.size {
      result.has_reached(search, job) == is_fed(@inputs, starts, stop, job)
    }
  }

  passes = searches_that_pass(stops, @links.job_count())
  words = List.filled_by(passes.size, job => if starts.has(job) { passes[job] } else { 0 })
  spec first = words
  reached = flows.spread(words, @links, passes, order)
  prove every search, stop in stops {
    every job in 0..@inputs.size {
      reached.has_reached(search, job) == is_fed(@inputs, starts, stop, job)
    }
  } by {
    search_is_flow(self, starts, stop, passes, first, reached.words, search)
  }

  reached
}

// Makes a search for each of these jobs, which reaches all that it drew on.
pub fn Inputs.sources_of_each(self, jobs: [Size]) -> Flows {
  proved require jobs.size <= max_searches
  claim result.words.size == @lists.size
  claim every search, job in jobs { finds_sources(@lists, job, result, search) }

  var words = List.filled(@job_count(), u64(0)), starts = BitSet.new()
  for search, job in jobs {
    inputs = @links.of(job)
    for at, input in inputs {
      invariant every other, word in words { word == 0 or starts.has(other) }
      invariant every other, word in words {
        every bit in 0..max_searches {
          has_bit(word, bit)
            == ((bit < search and @links.has(jobs[bit], other))
              or (bit == search and any done in inputs[..at] { done == other }))
        }
      }

      words[input] |= u64(1) << search
      starts.add(input)
    }
  }

  passes = List.filled(words.size, u64.max_value())
  spec first = words
  reached = flows.spread(words, @links, passes, @links.postorder(starts))
  prove every search, job in jobs { finds_sources(@lists, job, reached, search) } by {
    search_finds_sources(self, job, passes, first, reached, search)
  }

  reached
}

// Returns, for each job, the searches that don't stop at it.
fn searches_that_pass(stops: [BitSet], job_count: Size) -> List<u64> {
  proved require stops.size <= max_searches
  claim result.size == job_count and are_passes(result, stops)

  var passes = List.filled(job_count, u64.max_value())
  for search, stop in stops {
    invariant every job, word in passes {
      every bit in 0..max_searches {
        has_bit(word, bit) == not (bit < search and stops[bit].has(job))
      }
    }

    jobs = stop.list()
    for at, job in jobs {
      invariant every other, word in passes {
        every bit in 0..max_searches {
          has_bit(word, bit)
            == not ((bit < search and stops[bit].has(other))
              or (bit == search and any done in jobs[..at] { done == other }))
        }
      }

      word = passes[job]
      proof bit_is_cleared(word, search)
      passes[job] = word & ~(u64(1) << search)
    }
  }

  passes
}
