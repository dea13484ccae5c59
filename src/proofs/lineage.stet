part of lineage

spec fn is_input(inputs: [List<Size>], from: Int, job: Int) -> Bool {
  0 <= job < inputs.size and any input in inputs[job] { input == from }
}

// The search has the starts, and no job without a reason.
spec fn is_searched(inputs: [List<Size>], starts: BitSet, stops: BitSet, reached: BitSet) -> Bool {
  every job in 0..inputs.size {
    if reached.has(job) {
      is_fed(inputs, starts, stops, job)
    } else {
      stops.has(job) or not starts.has(job)
    }
  }
}

spec fn is_followed(inputs: [List<Size>], stops: BitSet, reached: BitSet, from: Int) -> Bool {
  every job in 0..inputs.size {
    if is_input(inputs, from, job) { stops.has(job) or reached.has(job) }
  }
}

proof fn is_fed_by(inputs: [List<Size>], starts: BitSet, stops: BitSet, job: Int, chain: Chain) {
  require chain.links >= 0, flows_to(inputs, starts, stops, job, chain.links)
  claim is_fed(inputs, starts, stops, job)
}

proof fn feeds_its_user(inputs: [List<Size>], starts: BitSet, stops: BitSet, from: Int, job: Int) {
  require is_fed(inputs, starts, stops, from), is_input(inputs, from, job)
  claim stops.has(job) or is_fed(inputs, starts, stops, job)

  prove every chain: Chain {
    if chain.links >= 0
        and flows_to(inputs, starts, stops, from, chain.links)
        and not stops.has(job) {
      is_fed(inputs, starts, stops, job)
    }
  } by {
    is_fed_by(inputs, starts, stops, job, Chain { links: chain.links + 1 })
  }
}

proof fn none_is_missed(
  inputs: [List<Size>],
  starts: BitSet,
  stops: BitSet,
  reached: BitSet,
  job: Int,
  links: Int,
) {
  require is_searched(inputs, starts, stops, reached), flows_to(inputs, starts, stops, job, links)
  require every from in 0..inputs.size {
    if reached.has(from) { is_followed(inputs, stops, reached, from) }
  }

  claim 0 <= job < inputs.size and reached.has(job)
  decreases links

  if links > 0
      and inputs[job].first_where(input => flows_to(inputs, starts, stops, input, links - 1))
        is some(input) {
    none_is_missed(inputs, starts, stops, reached, input, links - 1)
  }
}

// Several searches at once. Each has a bit in every job's word.

pub spec fn Flows.has_reached(self, search: Int, job: Int) -> Bool {
  @words.get(job) is some(word) and has_bit(word, search)
}

pub spec fn has_every_start(order: [u32], starts: BitSet, job_count: Int) -> Bool {
  every job in 0..job_count {
    if starts.has(job) {
      any each in order { each == job }
    }
  }
}

proof fn bit_is_cleared(word: u64, cleared: Int) {
  require 0 <= cleared < 64
  claim every bit in 0..64 {
    has_bit(word & ~(u64(1) << cleared), bit) == (has_bit(word, bit) and bit != cleared)
  }
}

spec fn is_grown(word: u64, arrived: u64, passes: u64, grown: u64) -> Bool {
  every bit in 0..64 {
    has_bit(grown, bit) == (has_bit(word, bit) or (has_bit(arrived, bit) and has_bit(passes, bit)))
  }
}

// The word has each search that arrived and may pass.
spec fn has_taken(word: u64, arrived: u64, passes: u64) -> Bool {
  every bit in 0..64 {
    if has_bit(arrived, bit) and has_bit(passes, bit) { has_bit(word, bit) }
  }
}

spec fn are_passes(passes: [u64], stops: [BitSet]) -> Bool {
  opaque

  every search, stop in stops {
    every job, word in passes { has_bit(word, search) == not stop.has(job) }
  }
}

// Each search has the starts, and no job without a reason.
spec fn are_searched(inputs: [List<Size>], starts: BitSet, stops: [BitSet], words: [u64]) -> Bool {
  opaque

  every search, stop in stops {
    every job, word in words {
      if has_bit(word, search) {
        is_fed(inputs, starts, stop, job)
      } else {
        stop.has(job) or not starts.has(job)
      }
    }
  }
}

spec fn has_passed_on(inputs: [List<Size>], passes: [u64], words: [u64], from: Int) -> Bool {
  opaque

  words.size == inputs.size
    and passes.size == inputs.size
    and 0 <= from < inputs.size
    and every job in 0..inputs.size {
      if is_input(inputs, from, job) { has_taken(words[job], words[from], passes[job]) }
    }
}

proof fn searches_begin(
  inputs: [List<Size>],
  starts: BitSet,
  stops: [BitSet],
  passes: [u64],
  words: [u64],
) {
  require words.size == inputs.size, passes.size == inputs.size, are_passes(passes, stops)
  require every job, word in words {
    word == if starts.has(job) { passes[job] } else { 0 }
  }

  claim are_searched(inputs, starts, stops, words)
  claim every job in 0..inputs.size { starts.has(job) or has_passed_on(inputs, passes, words, job) }

  prove every stop in stops {
    every job in 0..inputs.size {
      if starts.has(job) and not stop.has(job) { is_fed(inputs, starts, stop, job) }
    }
  }
}

proof fn searches_go_on(
  inputs: [List<Size>],
  starts: BitSet,
  stops: [BitSet],
  passes: [u64],
  before: [u64],
  words: [u64],
  from: Int,
  user: Int,
) {
  require before.size == inputs.size, words.size == inputs.size, passes.size == inputs.size
  require stops.size <= 64, are_passes(passes, stops), are_searched(inputs, starts, stops, before)
  require 0 <= from < inputs.size, is_input(inputs, from, user)
  require every job, word in words { job == user or word == before[job] }
  require is_grown(before[user], before[from], passes[user], words[user])
  claim are_searched(inputs, starts, stops, words)
  claim every job in 0..inputs.size {
    if job != user and has_passed_on(inputs, passes, before, job) {
      has_passed_on(inputs, passes, words, job)
    }
  }

  prove every search, stop in stops {
    if has_bit(before[from], search) { stop.has(user) or is_fed(inputs, starts, stop, user) }
  } by {
    feeds_its_user(inputs, starts, stop, from, user)
  }
}

spec fn are_finished(
  inputs: [List<Size>],
  starts: BitSet,
  stops: [BitSet],
  passes: [u64],
  words: [u64],
) -> Bool {
  words.size == inputs.size
    and passes.size == inputs.size
    and stops.size <= 64
    and are_passes(passes, stops)
    and are_searched(inputs, starts, stops, words)
    and every job in 0..inputs.size { has_passed_on(inputs, passes, words, job) }
}

proof fn no_search_misses(
  inputs: [List<Size>],
  starts: BitSet,
  stops: [BitSet],
  passes: [u64],
  words: [u64],
  search: Int,
  job: Int,
  links: Int,
) {
  require are_finished(inputs, starts, stops, passes, words), 0 <= search < stops.size
  require flows_to(inputs, starts, stops[search], job, links)
  claim 0 <= job < inputs.size and has_bit(words[job], search)
  decreases links

  if links > 0
      and inputs[job].first_where(
        input => flows_to(inputs, starts, stops[search], input, links - 1)
      ) is some(input) {
    no_search_misses(inputs, starts, stops, passes, words, search, input, links - 1)
    prove has_passed_on(inputs, passes, words, input) and is_input(inputs, input, job)
  }
}

proof fn searches_end(
  inputs: [List<Size>],
  starts: BitSet,
  stops: [BitSet],
  passes: [u64],
  words: [u64],
) {
  require are_finished(inputs, starts, stops, passes, words)
  claim every search, stop in stops {
    every job, word in words { has_bit(word, search) == is_fed(inputs, starts, stop, job) }
  }

  prove every search, stop in stops {
    every job, word in words {
      every chain: Chain {
        if flows_to(inputs, starts, stop, job, chain.links) { has_bit(word, search) }
      }
    }
  } by {
    no_search_misses(inputs, starts, stops, passes, words, search, job, chain.links)
  }
}
