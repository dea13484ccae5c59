part of assessment

// In all of these, `ids` has the id of the job that has each number.

spec fn are_numbers(numbers: [Size], given: [Text], ids: [Text]) -> Bool {
  numbers.size == given.size
    and every at, number in numbers { number < ids.size and ids[number] == given[at] }
}

spec fn are_inputs(state: State, ids: [Text], inputs: [List<Size>]) -> Bool {
  inputs.size == ids.size
    and every job, numbers in inputs { are_numbers(numbers, inputs_of(state, ids[job]), ids) }
}

// These are the positions of just those faults that the run met.
spec fn are_met(positions: [Size], run: Block, faults: [Block]) -> Bool {
  (every at in positions {
    at < faults.size and share_a_moment_on_a_machine(run, faults[at])
  })
    and every at, fault in faults {
      if share_a_moment_on_a_machine(run, fault) { positions.has(at) }
    }
}

spec fn is_hit(state: State, faults: [Block], id: Str, positions: [Size]) -> Bool {
  opaque

  positions.size > 0
    and state.jobs.contents().get(id) is some(job)
    and are_met(positions, job.run, faults)
}

spec fn is_missed(state: State, faults: [Block], id: Str) -> Bool {
  opaque

  if state.jobs.contents().get(id) is some(job) { are_met([], job.run, faults) } else { true }
}

spec fn are_hits(state: State, faults: [Block], ids: [Text], hits: [Hit]) -> Bool {
  (every hit in hits {
    hit.job < ids.size and is_hit(state, faults, ids[hit.job], hit.faults)
  })
    and every job, id in ids {
      is_missed(state, faults, id) or any hit in hits { hit.job == job }
    }
}

proof fn hit_is_met(state: State, wanted: Text?, faults: Faults, id: Str, positions: [Size]) {
  require faults.are_standing(state, wanted), is_hit(state, faults.blocks, id, positions)
  claim every at, notice in faults.notices { positions.has(at) == met(state, wanted, id, notice) }
  claim is_direct(state, wanted, id)

  prove met(state, wanted, id, faults.notices[positions[0]])
}

proof fn missed_is_not_direct(state: State, wanted: Text?, faults: Faults, id: Str) {
  require faults.are_standing(state, wanted), is_missed(state, faults.blocks, id)
  claim not is_direct(state, wanted, id)
}

proof fn hits_are_direct(state: State, wanted: Text?, faults: Faults, ids: [Text], hits: [Hit]) {
  require faults.are_standing(state, wanted), are_hits(state, faults.blocks, ids, hits)
  claim every job, id in ids {
    is_direct(state, wanted, id) == any hit in hits { hit.job == job }
  }

  prove every hit in hits { is_direct(state, wanted, ids[hit.job]) } by {
    hit_is_met(state, wanted, faults, ids[hit.job], hit.faults)
  }

  prove every id in ids {
    if is_missed(state, faults.blocks, id) { not is_direct(state, wanted, id) }
  } by {
    missed_is_not_direct(state, wanted, faults, id)
  }
}

// What `lineage.steps_downstream` gives, if it starts from the directly affected jobs.
spec fn are_steps(
  state: State,
  wanted: Text?,
  ids: [Text],
  inputs: [List<Size>],
  steps: [Size?],
) -> Bool {
  are_inputs(state, ids, inputs)
    and steps.size == ids.size
    and (every job, id in ids { (steps[job] == some(0)) == is_direct(state, wanted, id) })
    and (every job, used in inputs {
      every input in used {
        if steps[input] is not none { steps[job] is not none }
      }
    })
    and every job, known in steps {
      if known is some(count) and count > 0 {
        any input in inputs[job] { steps[input] is some(n) and n == count - 1 }
      }
    }
}

proof fn marked_has_source(
  state: State,
  wanted: Text?,
  ids: [Text],
  inputs: [List<Size>],
  steps: [Size?],
  job: Size,
  count: Int,
) {
  require are_steps(state, wanted, ids, inputs, steps), job < ids.size
  require steps[job] is some(n) and n == count
  claim any source in ids {
    leads_to(state, ids[job], source, count) and is_direct(state, wanted, source)
  }

  decreases count

  if count == 0 {
    prove leads_to(state, ids[job], ids[job], 0)
  } else if inputs[job].find_where(input => steps[input] is some(n) and n == count - 1)
      is some(at) {
    input = inputs[job][at]
    marked_has_source(state, wanted, ids, inputs, steps, input, count - 1)
    prove inputs_of(state, ids[job])[at] == ids[input]
    prove every source in ids {
      if leads_to(state, ids[input], source, count - 1) { leads_to(state, ids[job], source, count) }
    }
  }
}

proof fn source_marks(
  state: State,
  wanted: Text?,
  ids: [Text],
  inputs: [List<Size>],
  steps: [Size?],
  job: Size,
  source: Str,
  links: Int,
) {
  require are_steps(state, wanted, ids, inputs, steps), job < ids.size
  require leads_to(state, ids[job], source, links), is_direct(state, wanted, source)
  claim steps[job] is not none
  decreases links

  if links > 0
      and inputs_of(state, ids[job]).find_where(input => leads_to(state, input, source, links - 1))
        is some(at) {
    source_marks(state, wanted, ids, inputs, steps, inputs[job][at], source, links - 1)
  }
}

proof fn steps_are_true(
  state: State,
  wanted: Text?,
  ids: [Text],
  inputs: [List<Size>],
  steps: [Size?],
  job: Size,
) {
  require are_steps(state, wanted, ids, inputs, steps), job < ids.size
  claim status_at(steps[job]) == true_status(state, wanted, ids[job])

  if steps[job] is some(count) {
    if count > 0 {
      marked_has_source(state, wanted, ids, inputs, steps, job, count)
      prove every source in ids {
        if leads_to(state, ids[job], source, count) { drew_on(state, ids[job], source) }
      } by {
        chain_is_drawn_on(state, ids[job], source, Chain { links: count })
      }

      prove is_downstream(state, wanted, ids[job])
    }
  } else {
    prove every source: Text, chain: Chain {
      if leads_to(state, ids[job], source, chain.links) and is_direct(state, wanted, source) {
        steps[job] is not none
      }
    } by {
      source_marks(state, wanted, ids, inputs, steps, job, source, chain.links)
    }

    prove not is_downstream(state, wanted, ids[job])
  }
}

proof fn chain_is_drawn_on(state: State, id: Str, source: Str, chain: Chain) {
  require chain.links > 0, leads_to(state, id, source, chain.links)
  claim drew_on(state, id, source)
}
