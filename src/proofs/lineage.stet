part of lineage

spec fn is_input(inputs: [List<Size>], from: Int, job: Int) -> Bool {
  0 <= job < inputs.size and any input in inputs[job] { input == from }
}

// `all` has just the users of `from`, between those two places.
spec fn are_users(inputs: [List<Size>], from: Int, all: [u32], start: Int, end: Int) -> Bool {
  opaque

  0 <= start <= end <= all.size
    and (every at in start..end { is_input(inputs, from, all[at]) })
    and every job in 0..inputs.size {
      if is_input(inputs, from, job) {
        any at in start..end { all[at] == job }
      }
    }
}

proof fn packed(inputs: [List<Size>], from: Int, users: [Size], before: [u32], all: [u32]) {
  require every user in users { is_input(inputs, from, user) }
  require every job in 0..inputs.size {
    if is_input(inputs, from, job) {
      any user in users { user == job }
    }
  }

  require all.size == before.size + users.size
  require every i in 0..users.size { all[before.size + i] == users[i] }
  claim are_users(inputs, from, all, before.size, all.size)
}

// The search has the starts, and no job without a reason.
spec fn is_searched(inputs: [List<Size>], starts: BitSet, stops: BitSet, reached: BitSet) -> Bool {
  every job in 0..inputs.size {
    if reached.has(job) {
      is_fed(inputs, starts, stops, job)
    } else {
      stops.has(job) or not starts.has(job)
    }
  }
}

spec fn is_followed(inputs: [List<Size>], stops: BitSet, reached: BitSet, from: Int) -> Bool {
  every job in 0..inputs.size {
    if is_input(inputs, from, job) { stops.has(job) or reached.has(job) }
  }
}

proof fn is_fed_by(inputs: [List<Size>], starts: BitSet, stops: BitSet, job: Int, chain: Chain) {
  require chain.links >= 0, flows_to(inputs, starts, stops, job, chain.links)
  claim is_fed(inputs, starts, stops, job)
}

proof fn feeds_its_user(inputs: [List<Size>], starts: BitSet, stops: BitSet, from: Int, job: Int) {
  require is_fed(inputs, starts, stops, from), is_input(inputs, from, job)
  claim stops.has(job) or is_fed(inputs, starts, stops, job)

  prove every chain: Chain {
    if chain.links >= 0
        and flows_to(inputs, starts, stops, from, chain.links)
        and not stops.has(job) {
      is_fed(inputs, starts, stops, job)
    }
  } by {
    is_fed_by(inputs, starts, stops, job, Chain { links: chain.links + 1 })
  }
}

proof fn none_is_missed(
  inputs: [List<Size>],
  starts: BitSet,
  stops: BitSet,
  reached: BitSet,
  job: Int,
  links: Int,
) {
  require is_searched(inputs, starts, stops, reached), flows_to(inputs, starts, stops, job, links)
  require every from in 0..inputs.size {
    if reached.has(from) { is_followed(inputs, stops, reached, from) }
  }

  claim 0 <= job < inputs.size and reached.has(job)
  decreases links

  if links > 0
      and inputs[job].first_where(input => flows_to(inputs, starts, stops, input, links - 1))
        is some(input) {
    none_is_missed(inputs, starts, stops, reached, input, links - 1)
  }
}
