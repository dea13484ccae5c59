// Runs many searches along the same links at once.
import ./links { Links }

part proofs/flows

// A word for each job has a bit for each search.
pub const max_searches = 64

// The jobs that each of several searches has reached.
pub type Flows { pub readonly words: List<u64> }

pub spec fn Flows.has_reached(self, search: Int, job: Int) -> Bool {
  @words.get(job) is some(word) and has_bit(word, search)
}

pub fn Flows.has(self, search: Size, job: Size) -> Bool {
  claim result == @has_reached(search, job)

  (@words[job] >> search) & 1 == 1
}

// No link takes the search out of the flagged jobs.
pub spec fn is_fence(flags: [Bool], links: Links, passes: [u64], search: Int) -> Bool {
  opaque

  flags.size == passes.size and every from in 0..flags.size {
    every to in 0..flags.size {
      if flags[from] and links.has(from, to) and has_bit(passes[to], search) { flags[to] }
    }
  }
}

pub spec fn is_within(words: [u64], search: Int, flags: [Bool]) -> Bool {
  opaque

  flags.size == words.size and every job, word in words { flags[job] or not has_bit(word, search) }
}

// The search is inside every fence that it began in.
spec fn is_fenced(words: [u64], first: [u64], links: Links, passes: [u64], search: Int) -> Bool {
  every flags: List<Bool> {
    if is_fence(flags, links, passes, search) and is_within(first, search, flags) {
      is_within(words, search, flags)
    }
  }
}

// The search has gone from `first` along every link that it may, and nowhere else.
pub spec fn is_spread(
  words: [u64],
  first: [u64],
  links: Links,
  passes: [u64],
  search: Int,
) -> Bool {
  words.size == links.job_count()
    and first.size == words.size
    and passes.size == words.size
    and (every job, word in first {
      if has_bit(word, search) { has_bit(words[job], search) }
    })
    and (every from in 0..words.size {
      every to in 0..words.size {
        if has_bit(words[from], search) and links.has(from, to) and has_bit(passes[to], search) {
          has_bit(words[to], search)
        }
      }
    })
    and is_fenced(words, first, links, passes, search)
}

// Each job begins with the searches in `first`, and lets in those in `passes`. `order` is the
// links' postorder, so that a job is visited once, and again only if a cycle brings it another
// search.
pub fn spread(take first: List<u64>, links: Links, passes: [u64], order: [u32]) -> Flows {
  proved require first.size == links.job_count(), passes.size == first.size
  proved require every job, word in first {
    word == 0 or any each in order { each == job }
  }

  claim every search in 0..max_searches {
    is_spread(result.words, old first, links, passes, search)
  }

  spec begun = first
  var words = first, waiting = copy order, is_waiting = List.filled(passes.size, false)
  for at, job in order {
    invariant every other, flag in is_waiting {
      flag == any done in order[..at] { done == other }
    }

    is_waiting[job] = true
  }

  while waiting.pop() is some(from) {
    invariant words.size == passes.size and are_searched(words, begun, links, passes)
    invariant every job, flag in is_waiting {
      if flag {
        any next in waiting { next == job }
      } else {
        has_passed_on(links, passes, words, job)
      }
    }

    is_waiting[from] = false
    arrived = words[from]
    linked = links.of(from)
    for at, to in linked {
      invariant words[from] == arrived and are_searched(words, begun, links, passes)
      invariant every job, flag in is_waiting {
        if flag {
          any next in waiting { next == job }
        } else {
          job == from or has_passed_on(links, passes, words, job)
        }
      }

      invariant every done in linked[..at] {
        done < words.size and has_taken(words[done], arrived, passes[done])
      }

      grown = words[to] | (arrived & passes[to])
      if grown == words[to] { continue }
      spec before = words
      words[to] = grown
      proof searches_go_on(links, passes, begun, before, words, from, to)
      if not is_waiting[to] {
        is_waiting[to] = true
        waiting.push(to)
      }
    }

    // This is why every search is complete once no job is waiting.
    prove has_passed_on(links, passes, words, from)
  }

  prove every job in 0..words.size { has_passed_on(links, passes, words, job) }
  Flows { words }
}
