part of upstream

// In all of these, `ids` has the id of the job that has each number.

spec fn has_met(hits: [Hit], reached: Flows, search: Int, fault: Int) -> Bool {
  any hit in hits {
    (any job in hit.jobs { reached.has_reached(search, job) })
      and any each in hit.faults { each == fault }
  }
}

spec fn have_gained(words: [u64], before: [u64], faults: [Size], searches: u64) -> Bool {
  words.size == before.size and every fault, word in words {
    every search in 0..max_searches {
      has_bit(word, search)
        == (has_bit(before[fault], search)
          or (has_bit(searches, search) and any each in faults { each == fault }))
    }
  }
}

spec fn is_upstream(state: State, wanted: Text?, id: Str, notice: Str) -> Bool {
  any source: Text {
    drew_on(state, id, source) and met(state, wanted, source, notice)
  }
}

// These are the positions of just the notices that are upstream of the job.
spec fn pick_upstream(
  positions: [Size],
  notices: [Text],
  state: State,
  wanted: Text?,
  id: Str,
) -> Bool {
  opaque

  every at, notice in notices {
    (any each in positions { each == at }) == is_upstream(state, wanted, id, notice)
  }
}

spec fn are_positions(positions: [Size], found: Assessment, id: Str) -> Bool {
  every state: State, wanted: Text? {
    if found.is_of(state, wanted) {
      pick_upstream(positions, found.faults.notices, state, wanted, id)
    }
  }
}

spec fn is_search(
  state: State,
  ids: [Text],
  inputs: [List<Size>],
  job: Size,
  reached: Flows,
  search: Int,
) -> Bool {
  are_inputs(state, ids, inputs) and job < ids.size and finds_sources(inputs, job, reached, search)
}

proof fn reached_are_drawn_on(
  state: State,
  ids: [Text],
  inputs: [List<Size>],
  job: Size,
  reached: Flows,
  search: Int,
) {
  require is_search(state, ids, inputs, job, reached, search)
  claim every other, source in ids {
    if reached.has_reached(search, other) { drew_on(state, ids[job], source) }
  }

  flags = ids.map(source => drew_on(state, ids[job], source))
  prove every consumer in 0..inputs.size {
    every input in 0..inputs.size {
      if (consumer == job or flags[consumer]) and is_input(inputs, input, consumer) { flags[input] }
    }
  } by {
    draws_on_inputs(state, ids[job], ids[consumer], ids[input])
  }
}

proof fn source_is_reached(
  state: State,
  ids: [Text],
  inputs: [List<Size>],
  job: Size,
  reached: Flows,
  search: Int,
  from: Size,
  source: Str,
  length: Int,
) {
  require is_search(state, ids, inputs, job, reached, search)
  require from < ids.size, from == job or reached.has_reached(search, from)
  require length > 0, leads_to(state, ids[from], source, length)
  claim any other, id in ids { id == source and reached.has_reached(search, other) }
  decreases length

  if inputs_of(state, ids[from]).find_where(input => leads_to(state, input, source, length - 1))
      is some(at) {
    next = inputs[from][at]
    if length > 1 {
      source_is_reached(state, ids, inputs, job, reached, search, next, source, length - 1)
    }
  }
}

proof fn met_are_upstream(
  found: Assessment,
  state: State,
  wanted: Text?,
  job: Size,
  reached: Flows,
  search: Int,
) {
  require found.is_of(state, wanted),
    job < found.ids.size,
    finds_sources(found.inputs.lists, job, reached, search)
  require reached.words.size == found.inputs.lists.size
  claim every at, notice in found.faults.notices {
    has_met(found.hits, reached, search, at) == is_upstream(state, wanted, found.ids[job], notice)
  }

  assessment.parts_are_true(found, state, wanted)
  (ids, inputs) = (found.ids, found.inputs.lists)
  reached_are_drawn_on(state, ids, inputs, job, reached, search)
  prove every source: Text, chain: Chain {
    if chain.length > 0 and leads_to(state, ids[job], source, chain.length) {
      any other, id in ids { id == source and reached.has_reached(search, other) }
    }
  } by {
    source_is_reached(state, ids, inputs, job, reached, search, job, source, chain.length)
  }

  prove every at in 0..found.faults.notices.size {
    has_met(found.hits, reached, search, at) == any other in 0..ids.size {
      reached.has_reached(search, other) and has_hit(found.hits, other, at)
    }
  }
}

proof fn search_finds_upstream(
  found: Assessment,
  job: Size,
  reached: Flows,
  search: Int,
  positions: [Size],
) {
  require job < found.ids.size, finds_sources(found.inputs.lists, job, reached, search)
  require reached.words.size == found.inputs.lists.size
  require every at in 0..found.faults.notices.size {
    (any each in positions { each == at }) == has_met(found.hits, reached, search, at)
  }

  claim are_positions(positions, found, found.ids[job])

  prove every state: State, wanted: Text? {
    if found.is_of(state, wanted) {
      every at, notice in found.faults.notices {
        has_met(found.hits, reached, search, at)
          == is_upstream(state, wanted, found.ids[job], notice)
      }
    }
  } by {
    met_are_upstream(found, state, wanted, job, reached, search)
  }
}
