part of flows

spec fn is_grown(word: u64, arrived: u64, passes: u64, grown: u64) -> Bool {
  every bit in 0..max_searches {
    has_bit(grown, bit) == (has_bit(word, bit) or (has_bit(arrived, bit) and has_bit(passes, bit)))
  }
}

// The word has each search that arrived and may pass.
spec fn has_taken(word: u64, arrived: u64, passes: u64) -> Bool {
  every bit in 0..max_searches {
    if has_bit(arrived, bit) and has_bit(passes, bit) { has_bit(word, bit) }
  }
}

// Each search has its first jobs, and none without a reason.
spec fn are_searched(words: [u64], first: [u64], links: Links, passes: [u64]) -> Bool {
  opaque

  words.size == first.size and every search in 0..max_searches {
    (every job, word in first {
      if has_bit(word, search) { has_bit(words[job], search) }
    }) and is_fenced(words, first, links, passes, search)
  }
}

spec fn has_passed_on(links: Links, passes: [u64], words: [u64], from: Int) -> Bool {
  opaque

  passes.size == words.size and 0 <= from < words.size and every to in 0..words.size {
    if links.has(from, to) { has_taken(words[to], words[from], passes[to]) }
  }
}

proof fn searches_go_on(
  links: Links,
  passes: [u64],
  first: [u64],
  before: [u64],
  words: [u64],
  from: Int,
  to: Int,
) {
  require before.size == passes.size,
    words.size == passes.size,
    are_searched(before, first, links, passes)
  require 0 <= from < words.size, 0 <= to < words.size, links.has(from, to)
  require every job, word in words { job == to or word == before[job] }
  require is_grown(before[to], before[from], passes[to], words[to])
  claim are_searched(words, first, links, passes)
  claim every job in 0..words.size {
    if job != to and has_passed_on(links, passes, before, job) {
      has_passed_on(links, passes, words, job)
    }
  }
}
