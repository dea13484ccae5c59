part of lineage

pub spec fn is_input(inputs: [List<Size>], from: Int, job: Int) -> Bool {
  0 <= job < inputs.size and any input in inputs[job] { input == from }
}

// The search has the starts, and no job without a reason.
spec fn is_searched(inputs: [List<Size>], starts: BitSet, stops: BitSet, reached: BitSet) -> Bool {
  every job in 0..inputs.size {
    if reached.has(job) {
      is_fed(inputs, starts, stops, job)
    } else {
      stops.has(job) or not starts.has(job)
    }
  }
}

spec fn is_followed(inputs: [List<Size>], stops: BitSet, reached: BitSet, from: Int) -> Bool {
  every job in 0..inputs.size {
    if is_input(inputs, from, job) { stops.has(job) or reached.has(job) }
  }
}

proof fn is_fed_by(inputs: [List<Size>], starts: BitSet, stops: BitSet, job: Int, chain: Chain) {
  require chain.length >= 0, flows_to(inputs, starts, stops, job, chain.length)
  claim is_fed(inputs, starts, stops, job)
}

proof fn feeds_its_consumer(
  inputs: [List<Size>],
  starts: BitSet,
  stops: BitSet,
  from: Int,
  job: Int,
) {
  require is_fed(inputs, starts, stops, from), is_input(inputs, from, job)
  claim stops.has(job) or is_fed(inputs, starts, stops, job)

  prove every chain: Chain {
    if chain.length >= 0
        and flows_to(inputs, starts, stops, from, chain.length)
        and not stops.has(job) {
      is_fed(inputs, starts, stops, job)
    }
  } by {
    is_fed_by(inputs, starts, stops, job, Chain { length: chain.length + 1 })
  }
}

proof fn none_is_missed(
  inputs: [List<Size>],
  starts: BitSet,
  stops: BitSet,
  reached: BitSet,
  job: Int,
  length: Int,
) {
  require is_searched(inputs, starts, stops, reached), flows_to(inputs, starts, stops, job, length)
  require every from in 0..inputs.size {
    if reached.has(from) { is_followed(inputs, stops, reached, from) }
  }

  claim 0 <= job < inputs.size and reached.has(job)
  decreases length

  if length > 0
      and inputs[job].first_where(input => flows_to(inputs, starts, stops, input, length - 1))
        is some(input) {
    none_is_missed(inputs, starts, stops, reached, input, length - 1)
  }
}

// Several searches at once. Each has a bit in every job's word.

proof fn bit_is_cleared(word: u64, cleared: Int) {
  require 0 <= cleared < max_searches
  claim every bit in 0..max_searches {
    has_bit(word & ~(u64(1) << cleared), bit) == (has_bit(word, bit) and bit != cleared)
  }
}

spec fn are_passes(passes: [u64], stops: [BitSet]) -> Bool {
  opaque

  every search, stop in stops {
    every job, word in passes { has_bit(word, search) == not stop.has(job) }
  }
}

// The search began at `starts`, and went everywhere from there except to `stops`.
spec fn is_finished(
  consumers: Consumers,
  starts: BitSet,
  stops: BitSet,
  passes: [u64],
  first: [u64],
  words: [u64],
  search: Int,
) -> Bool {
  0 <= search < max_searches
    and is_spread(words, first, consumers.links, passes, search)
    and every job in 0..consumers.inputs.size {
      has_bit(passes[job], search) == (not stops.has(job))
        and has_bit(first[job], search) == (starts.has(job) and not stops.has(job))
    }
}

proof fn no_search_misses(
  consumers: Consumers,
  starts: BitSet,
  stops: BitSet,
  passes: [u64],
  first: [u64],
  words: [u64],
  search: Int,
  job: Int,
  length: Int,
) {
  require is_finished(consumers, starts, stops, passes, first, words, search)
  require flows_to(consumers.inputs, starts, stops, job, length)
  claim 0 <= job < words.size and has_bit(words[job], search)
  decreases length

  if length > 0
      and consumers.inputs[job].first_where(
        input => flows_to(consumers.inputs, starts, stops, input, length - 1)
      ) is some(input) {
    no_search_misses(consumers, starts, stops, passes, first, words, search, input, length - 1)
  }
}

proof fn search_is_flow(
  consumers: Consumers,
  starts: BitSet,
  stops: BitSet,
  passes: [u64],
  first: [u64],
  words: [u64],
  search: Int,
) {
  require is_finished(consumers, starts, stops, passes, first, words, search)
  claim every job, word in words {
    has_bit(word, search) == is_fed(consumers.inputs, starts, stops, job)
  }

  fed = range_list(0, words.size).map(job => is_fed(consumers.inputs, starts, stops, job))
  prove every job, word in first {
    if has_bit(word, search) { fed[job] }
  }

  prove every from in 0..words.size {
    every to in 0..words.size {
      if fed[from] and consumers.links.has(from, to) { stops.has(to) or fed[to] }
    }
  } by {
    feeds_its_consumer(consumers.inputs, starts, stops, from, to)
  }

  prove is_fence(fed, consumers.links, passes, search) and is_within(first, search, fed)
  prove every job, word in words {
    every chain: Chain {
      if flows_to(consumers.inputs, starts, stops, job, chain.length) { has_bit(word, search) }
    }
  } by {
    no_search_misses(consumers, starts, stops, passes, first, words, search, job, chain.length)
  }
}

// The flagged jobs include the inputs of `job`, and of each other.
pub spec fn holds_sources(inputs: [List<Size>], job: Int, flags: [Bool]) -> Bool {
  flags.size == inputs.size and every consumer in 0..inputs.size {
    every input in 0..inputs.size {
      if (consumer == job or flags[consumer]) and is_input(inputs, input, consumer) { flags[input] }
    }
  }
}

// The search has reached the smallest such set.
pub spec fn finds_sources(inputs: [List<Size>], job: Int, reached: Flows, search: Int) -> Bool {
  opaque

  (every consumer in 0..inputs.size {
    every input in 0..inputs.size {
      if (consumer == job or reached.has_reached(search, consumer))
          and is_input(inputs, input, consumer) {
        reached.has_reached(search, input)
      }
    }
  })
    and every flags: List<Bool> {
      if holds_sources(inputs, job, flags) {
        every other, flag in flags { flag or not reached.has_reached(search, other) }
      }
    }
}

proof fn search_finds_sources(
  inputs: Inputs,
  job: Size,
  passes: [u64],
  first: [u64],
  reached: Flows,
  search: Int,
) {
  require 0 <= search < max_searches, is_spread(reached.words, first, inputs.links, passes, search)
  require every word in passes { word == u64.max_value() }
  require every other, word in first { has_bit(word, search) == inputs.links.has(job, other) }
  claim finds_sources(inputs.lists, job, reached, search)

  prove every word in passes { has_bit(word, search) }
}
