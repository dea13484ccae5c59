part of assessment

// In all of these, `ids` has the id of the job that has each number.

pub spec fn are_numbers(numbers: [Size], given: [Text], ids: [Text]) -> Bool {
  numbers.size == given.size
    and every at, number in numbers { number < ids.size and ids[number] == given[at] }
}

pub spec fn are_inputs(state: State, ids: [Text], inputs: [List<Size>]) -> Bool {
  inputs.size == ids.size
    and every job, numbers in inputs { are_numbers(numbers, inputs_of(state, ids[job]), ids) }
}

// These are the positions of just those faults that the run met.
spec fn are_met(positions: [Size], run: Block, faults: [Block]) -> Bool {
  (every at in positions {
    at < faults.size and share_a_moment_on_a_machine(run, faults[at])
  })
    and every at, fault in faults {
      if share_a_moment_on_a_machine(run, fault) { positions.has(at) }
    }
}

spec fn is_hit(state: State, faults: [Block], id: Str, positions: [Size]) -> Bool {
  opaque

  positions.size > 0
    and state.jobs.contents().get(id) is some(job)
    and are_met(positions, job.run, faults)
}

spec fn is_missed(state: State, faults: [Block], id: Str) -> Bool {
  opaque

  if state.jobs.contents().get(id) is some(job) { are_met([], job.run, faults) } else { true }
}

spec fn is_in_a_hit(job: Int, hits: [Hit]) -> Bool {
  any hit in hits {
    any each in hit.jobs { each == job }
  }
}

spec fn are_hits(state: State, faults: [Block], ids: [Text], hits: [Hit]) -> Bool {
  (every hit in hits {
    every job in hit.jobs {
      job < ids.size and is_hit(state, faults, ids[job], hit.faults)
    }
  }) and every job, id in ids { is_missed(state, faults, id) or is_in_a_hit(job, hits) }
}

spec fn are_grouped(state: State, faults: [Block], ids: [Text], groups: Groups) -> Bool {
  (every positions, jobs in groups {
    every job in jobs {
      job < ids.size and is_hit(state, faults, ids[job], positions)
    }
  })
    and every job, id in ids {
      is_missed(state, faults, id) or any _, jobs in groups {
        any each in jobs { each == job }
      }
    }
}

proof fn hit_is_met(state: State, wanted: Text?, faults: Faults, id: Str, positions: [Size]) {
  require faults.are_standing(state, wanted), is_hit(state, faults.blocks, id, positions)
  claim every at, notice in faults.notices { positions.has(at) == met(state, wanted, id, notice) }
  claim is_direct(state, wanted, id)
}

proof fn hits_are_met(
  state: State,
  wanted: Text?,
  faults: Faults,
  ids: [Text],
  hits: [Hit],
  job: Int,
  at: Int,
) {
  require faults.are_standing(state, wanted), are_hits(state, faults.blocks, ids, hits)
  require 0 <= job < ids.size, 0 <= at < faults.notices.size
  claim has_hit(hits, job, at) == met(state, wanted, ids[job], faults.notices[at])

  prove every hit in hits {
    if any each in hit.jobs { each == job } {
      (any each in hit.faults { each == at }) == met(state, wanted, ids[job], faults.notices[at])
    }
  }
}

proof fn hits_are_direct(state: State, wanted: Text?, faults: Faults, ids: [Text], hits: [Hit]) {
  require faults.are_standing(state, wanted), are_hits(state, faults.blocks, ids, hits)
  claim every job, id in ids { is_direct(state, wanted, id) == is_in_a_hit(job, hits) }
}

// What `lineage.steps_downstream` gives, if it starts from the directly affected jobs.
spec fn are_steps(
  state: State,
  wanted: Text?,
  ids: [Text],
  inputs: [List<Size>],
  steps: [Size?],
) -> Bool {
  are_inputs(state, ids, inputs)
    and steps.size == ids.size
    and (every job, id in ids { (steps[job] == some(0)) == is_direct(state, wanted, id) })
    and (every job, used in inputs {
      every input in used {
        if steps[input] is not none { steps[job] is not none }
      }
    })
    and every job, known in steps {
      if known is some(count) and count > 0 {
        any input in inputs[job] { steps[input] is some(n) and n == count - 1 }
      }
    }
}

proof fn marked_has_source(
  state: State,
  wanted: Text?,
  ids: [Text],
  inputs: [List<Size>],
  steps: [Size?],
  job: Size,
  count: Int,
) {
  require are_steps(state, wanted, ids, inputs, steps), job < ids.size
  require steps[job] is some(n) and n == count
  claim any source in ids {
    leads_to(state, ids[job], source, count) and is_direct(state, wanted, source)
  }

  decreases count

  if count == 0 {} else if inputs[job].find_where(
    input => steps[input] is some(n) and n == count - 1
  ) is some(at) {
    input = inputs[job][at]
    marked_has_source(state, wanted, ids, inputs, steps, input, count - 1)
  }
}

proof fn source_marks(
  state: State,
  wanted: Text?,
  ids: [Text],
  inputs: [List<Size>],
  steps: [Size?],
  job: Size,
  source: Str,
  links: Int,
) {
  require are_steps(state, wanted, ids, inputs, steps), job < ids.size
  require leads_to(state, ids[job], source, links), is_direct(state, wanted, source)
  claim steps[job] is not none
  decreases links

  if links > 0
      and inputs_of(state, ids[job]).find_where(input => leads_to(state, input, source, links - 1))
        is some(at) {
    source_marks(state, wanted, ids, inputs, steps, inputs[job][at], source, links - 1)
  }
}

proof fn steps_are_true(
  state: State,
  wanted: Text?,
  ids: [Text],
  inputs: [List<Size>],
  steps: [Size?],
  job: Size,
) {
  require are_steps(state, wanted, ids, inputs, steps), job < ids.size
  claim status_at(steps[job]) == true_status(state, wanted, ids[job])

  if steps[job] is some(count) {
    if count > 0 {
      marked_has_source(state, wanted, ids, inputs, steps, job, count)
    }
  } else {
    prove every source: Text, chain: Chain {
      if leads_to(state, ids[job], source, chain.links) and is_direct(state, wanted, source) {
        steps[job] is not none
      }
    } by {
      source_marks(state, wanted, ids, inputs, steps, job, source, chain.links)
    }
  }
}

// The fault at this position was met by one of the jobs that are `reached`.
spec fn is_reached(at: Int, hits: [Hit], reached: [Size?]) -> Bool {
  any hit in hits {
    (any job in hit.jobs { reached.get(job) is some(some(_)) })
      and any fault in hit.faults { fault == at }
  }
}

spec fn are_notices_met(found: [Text], notices: [Text], hits: [Hit], reached: [Size?]) -> Bool {
  (every at, notice in notices {
    if is_reached(at, hits, reached) { found.has(notice) }
  })
    and every notice in found {
      any at, other in notices { other == notice and is_reached(at, hits, reached) }
    }
}

proof fn one_more_link(state: State, id: Str, middle: Str, source: Str, links: Int) {
  require links >= 0, leads_to(state, id, middle, links)
  require any input in inputs_of(state, middle) { input == source }
  claim leads_to(state, id, source, links + 1)
  decreases links

  if links > 0
      and inputs_of(state, id).first_where(input => leads_to(state, input, middle, links - 1))
        is some(input) {
    one_more_link(state, input, middle, source, links - 1)
  }
}

// What `lineage.steps_from` gives, if it starts from some of the inputs of `job`.
spec fn are_reached(inputs: [List<Size>], job: Size, starts: [Size], reached: [Size?]) -> Bool {
  reached.size == inputs.size
    and job < inputs.size
    and (every start in starts {
      inputs[job].has(start) and reached.get(start) == some(some(0))
    })
    and (every from, linked in inputs {
      if reached[from] is not none {
        every to in linked { reached.get(to) is some(some(_)) }
      }
    })
    and every other in 0..inputs.size { lineage.has_reason(reached, inputs, starts, other) }
}

proof fn reached_is_drawn_on(
  state: State,
  ids: [Text],
  inputs: [List<Size>],
  job: Size,
  starts: [Size],
  reached: [Size?],
  other: Int,
  count: Int,
) {
  require are_inputs(state, ids, inputs), are_reached(inputs, job, starts, reached)
  require 0 <= other < ids.size, reached[other] is some(n) and n == count
  claim leads_to(state, ids[job], ids[other], count + 1)
  decreases count

  if count == 0 {} else {
    prove every from, linked in inputs {
      if reached[from] is some(n) and n == count - 1 and (any to in linked { to == other }) {
        leads_to(state, ids[job], ids[other], count + 1)
      }
    } by {
      reached_is_drawn_on(state, ids, inputs, job, starts, reached, from, count - 1)
      one_more_link(state, ids[job], ids[from], ids[other], count)
    }
  }
}

proof fn source_is_reached(
  state: State,
  ids: [Text],
  inputs: [List<Size>],
  job: Size,
  starts: [Size],
  reached: [Size?],
  from: Size,
  source: Str,
  links: Int,
) {
  require are_inputs(state, ids, inputs), are_reached(inputs, job, starts, reached)
  require from < ids.size, reached[from] is not none, leads_to(state, ids[from], source, links)
  claim any other, id in ids { id == source and reached[other] is not none }
  decreases links

  if links > 0
      and inputs_of(state, ids[from]).find_where(input => leads_to(state, input, source, links - 1))
        is some(at) {
    source_is_reached(state, ids, inputs, job, starts, reached, inputs[from][at], source, links - 1)
  }
}

// A chain from `job` to an exposed job begins with one of its affected inputs.
proof fn first_link(
  found: Assessment,
  state: State,
  wanted: Text?,
  job: Size,
  source: Str,
  links: Int,
) {
  require found.is_of(state, wanted), job < found.ids.size
  require links > 0,
    leads_to(state, found.ids[job], source, links),
    is_direct(state, wanted, source)
  claim any input in found.inputs[job] {
    found.steps[input] is not none and leads_to(state, found.ids[input], source, links - 1)
  }
}

proof fn none_upstream(found: Assessment, state: State, wanted: Text?, job: Size) {
  require found.is_of(state, wanted), job < found.ids.size
  require every input in found.inputs[job] { found.steps[input] is none }
  claim are_upstream([], state, wanted, found.ids[job])

  // There's no chain to an exposed job.
  prove every source: Text, chain: Chain {
    if chain.links > 0
        and leads_to(state, found.ids[job], source, chain.links)
        and is_direct(state, wanted, source) {
      false
    }
  } by {
    // Its first link would be an affected input.
    first_link(found, state, wanted, job, source, chain.links)
  }
}

spec fn is_search(
  found: Assessment,
  job: Size,
  starts: [Size],
  reached: [Size?],
  notices: [Text],
) -> Bool {
  are_reached(found.inputs, job, starts, reached)
    and (every input in found.inputs[job] {
      if found.steps.get(input) is some(some(_)) { starts.has(input) }
    })
    and are_notices_met(notices, found.faults.notices, found.hits, reached)
}

proof fn listed_is_upstream(
  found: Assessment,
  state: State,
  wanted: Text?,
  job: Size,
  starts: [Size],
  reached: [Size?],
  at: Int,
) {
  require found.is_of(state, wanted), are_reached(found.inputs, job, starts, reached)
  require 0 <= at < found.faults.notices.size, is_reached(at, found.hits, reached)
  claim any source in found.ids {
    drew_on(state, found.ids[job], source) and met(state, wanted, source, found.faults.notices[at])
  }

  if found.hits.first_where(hit => is_reached(at, [hit], reached)) is some(hit)
      and hit.jobs.first_where(each => reached[each] is not none) is some(exposed)
      and reached[exposed] is some(count) {
    source = found.ids[exposed]
    reached_is_drawn_on(state, found.ids, found.inputs, job, starts, reached, exposed, count)
    hit_is_met(state, wanted, found.faults, source, hit.faults)
  }
}

proof fn upstream_is_listed(
  found: Assessment,
  state: State,
  wanted: Text?,
  job: Size,
  starts: [Size],
  reached: [Size?],
  notices: [Text],
  source: Text,
  links: Int,
  notice: Text,
) {
  require found.is_of(state, wanted), is_search(found, job, starts, reached, notices)
  require links > 0,
    leads_to(state, found.ids[job], source, links),
    met(state, wanted, source, notice)
  require is_direct(state, wanted, source)
  claim notices.has(notice)

  first_link(found, state, wanted, job, source, links)
  prove every input in starts {
    if leads_to(state, found.ids[input], source, links - 1) {
      any other, id in found.ids { id == source and reached[other] is not none }
    }
  } by {
    source_is_reached(
      state,
      found.ids,
      found.inputs,
      job,
      starts,
      reached,
      input,
      source,
      links - 1,
    )
  }

  hits_are_direct(state, wanted, found.faults, found.ids, found.hits)

  if found.hits.first_where(
    hit => hit.jobs.any(each => found.ids[each] == source and reached[each] is not none)
  ) is some(hit) {
    hit_is_met(state, wanted, found.faults, source, hit.faults)
    if found.faults.notices.find(notice) is some(at) { prove is_reached(at, found.hits, reached) }
  }
}

proof fn all_upstream(
  found: Assessment,
  state: State,
  wanted: Text?,
  job: Size,
  starts: [Size],
  reached: [Size?],
  notices: [Text],
) {
  require found.is_of(state, wanted), is_search(found, job, starts, reached, notices)
  claim are_upstream(notices, state, wanted, found.ids[job])

  prove every at, notice in found.faults.notices {
    if is_reached(at, found.hits, reached) {
      any source in found.ids {
        drew_on(state, found.ids[job], source) and met(state, wanted, source, notice)
      }
    }
  } by {
    listed_is_upstream(found, state, wanted, job, starts, reached, at)
  }

  prove every source: Text, chain: Chain, notice: Text {
    if chain.links > 0
        and leads_to(state, found.ids[job], source, chain.links)
        and met(state, wanted, source, notice) {
      notices.has(notice)
    }
  } by {
    upstream_is_listed(
      found, state, wanted, job, starts, reached, notices, source, chain.links, notice,
    )
  }
}
