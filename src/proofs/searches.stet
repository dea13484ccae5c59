// Lemmas on what a search through numbered jobs shows about chains of stored ones. In all of them,
// `ids` has the id of the job that has each number.
import bitset { BitSet }
import ../affected {
  Chain, comes_unchecked, drew_on, has_checked, inputs_of, leads_to, met, reaches, still_reaches,
}
import ../lineage { flows_to, is_fed }
import ../state { State }
import ./chains { chain_has_source, draws_on }

pub spec fn are_numbers(numbers: [Size], given: [Text], ids: [Text]) -> Bool {
  numbers.size == given.size
    and every at, number in numbers { number < ids.size and ids[number] == given[at] }
}

pub spec fn are_inputs(state: State, ids: [Text], inputs: [List<Size>]) -> Bool {
  inputs.size == ids.size
    and every job, numbers in inputs { are_numbers(numbers, inputs_of(state, ids[job]), ids) }
}

// A search that nothing stops.

pub spec fn is_free(state: State, ids: [Text], inputs: [List<Size>], stops: BitSet) -> Bool {
  are_inputs(state, ids, inputs) and every job in 0..ids.size { not stops.has(job) }
}

proof fn flow_has_source(
  state: State,
  ids: [Text],
  inputs: [List<Size>],
  starts: BitSet,
  stops: BitSet,
  job: Int,
  length: Int,
) {
  require is_free(state, ids, inputs, stops), flows_to(inputs, starts, stops, job, length)
  claim any start, source in ids {
    starts.has(start) and leads_to(state, ids[job], source, length)
  }

  decreases length

  if length > 0
      and inputs[job].find_where(input => flows_to(inputs, starts, stops, input, length - 1))
        is some(at) {
    flow_has_source(state, ids, inputs, starts, stops, inputs[job][at], length - 1)
  }
}

pub spec fn is_start(ids: [Text], starts: BitSet, source: Str) -> Bool {
  every job, id in ids {
    if id == source { starts.has(job) }
  }
}

proof fn source_flows(
  state: State,
  ids: [Text],
  inputs: [List<Size>],
  starts: BitSet,
  stops: BitSet,
  job: Int,
  source: Str,
  length: Int,
) {
  require is_free(state, ids, inputs, stops), 0 <= job < ids.size
  require leads_to(state, ids[job], source, length), is_start(ids, starts, source)
  claim flows_to(inputs, starts, stops, job, length)
  decreases length

  if length > 0
      and inputs_of(state, ids[job]).find_where(input => leads_to(state, input, source, length - 1))
        is some(at) {
    source_flows(state, ids, inputs, starts, stops, inputs[job][at], source, length - 1)
  }
}

pub proof fn fed_has_source(
  state: State,
  ids: [Text],
  inputs: [List<Size>],
  starts: BitSet,
  stops: BitSet,
  job: Int,
) {
  require is_free(state, ids, inputs, stops),
    0 <= job < ids.size,
    is_fed(inputs, starts, stops, job)
  claim any start, source in ids {
    starts.has(start) and (source == ids[job] or drew_on(state, ids[job], source))
  }

  prove every chain: Chain {
    if chain.length >= 0 and flows_to(inputs, starts, stops, job, chain.length) {
      any start, source in ids {
        starts.has(start) and (source == ids[job] or drew_on(state, ids[job], source))
      }
    }
  } by {
    flow_has_source(state, ids, inputs, starts, stops, job, chain.length)
  }
}

pub proof fn source_feeds(
  state: State,
  ids: [Text],
  inputs: [List<Size>],
  starts: BitSet,
  stops: BitSet,
  job: Int,
  source: Str,
) {
  require is_free(state, ids, inputs, stops), 0 <= job < ids.size
  require source == ids[job] or drew_on(state, ids[job], source), is_start(ids, starts, source)
  claim is_fed(inputs, starts, stops, job)

  if source != ids[job] {
    prove every chain: Chain {
      if chain.length > 0 and leads_to(state, ids[job], source, chain.length) {
        is_fed(inputs, starts, stops, job)
      }
    } by {
      source_flows(state, ids, inputs, starts, stops, job, source, chain.length)
    }
  }
}

// A search for one notice, which stops where it's been checked.

proof fn flow_is_chain(
  state: State,
  wanted: Text?,
  owner: Str,
  ids: [Text],
  inputs: [List<Size>],
  notice: Str,
  starts: BitSet,
  stops: BitSet,
  job: Int,
  length: Int,
) {
  require are_inputs(state, ids, inputs), 0 <= job < ids.size
  require every other, id in ids {
    starts.has(other) == met(state, wanted, id, notice)
      and (not reaches(state, wanted, id, notice)
        or stops.has(other) == has_checked(state, owner, id, notice))
  }

  claim flows_to(inputs, starts, stops, job, length)
    == comes_unchecked(state, wanted, owner, ids[job], notice, length)
  decreases length

  if length > 0 {
    prove every at, input in inputs[job] {
      flows_to(inputs, starts, stops, input, length - 1)
        == comes_unchecked(state, wanted, owner, inputs_of(state, ids[job])[at], notice, length - 1)
    } by {
      flow_is_chain(state, wanted, owner, ids, inputs, notice, starts, stops, input, length - 1)
    }

    // A chain has only jobs that the notice reaches, so checks on the others don't matter.
    prove every input in inputs_of(state, ids[job]) {
      if comes_unchecked(state, wanted, owner, input, notice, length - 1) {
        reaches(state, wanted, ids[job], notice)
      }
    } by {
      chain_has_source(state, wanted, owner, input, notice, length - 1)
      prove every source: Text {
        if leads_to(state, input, source, length - 1) { drew_on(state, ids[job], source) }
      } by {
        draws_on(state, ids[job], source, Chain { length })
      }
    }
  }
}

pub proof fn fed_is_still_reached(
  state: State,
  wanted: Text?,
  owner: Str,
  ids: [Text],
  inputs: [List<Size>],
  notice: Str,
  starts: BitSet,
  stops: BitSet,
  job: Int,
) {
  require are_inputs(state, ids, inputs), 0 <= job < ids.size
  require every other, id in ids { starts.has(other) == met(state, wanted, id, notice) }
  require every other, id in ids {
    if reaches(state, wanted, id, notice) {
      stops.has(other) == has_checked(state, owner, id, notice)
    }
  }

  claim is_fed(inputs, starts, stops, job) == still_reaches(state, wanted, owner, ids[job], notice)

  prove every chain: Chain {
    flows_to(inputs, starts, stops, job, chain.length)
      == comes_unchecked(state, wanted, owner, ids[job], notice, chain.length)
  } by {
    flow_is_chain(state, wanted, owner, ids, inputs, notice, starts, stops, job, chain.length)
  }
}

// A notice that's been checked nowhere on its way needs no search of its own.

proof fn source_comes_unchecked(
  state: State,
  wanted: Text?,
  owner: Str,
  ids: [Text],
  inputs: [List<Size>],
  notice: Str,
  job: Int,
  source: Str,
  length: Int,
) {
  require are_inputs(state, ids, inputs), 0 <= job < ids.size
  require every id in ids {
    not (has_checked(state, owner, id, notice) and reaches(state, wanted, id, notice))
  }

  require leads_to(state, ids[job], source, length), met(state, wanted, source, notice)
  claim comes_unchecked(state, wanted, owner, ids[job], notice, length)
  decreases length

  if length > 0
      and inputs_of(state, ids[job]).find_where(input => leads_to(state, input, source, length - 1))
        is some(at) {
    source_comes_unchecked(
      state,
      wanted,
      owner,
      ids,
      inputs,
      notice,
      inputs[job][at],
      source,
      length - 1,
    )
  }
}

pub proof fn unchecked_still_reaches(
  state: State,
  wanted: Text?,
  owner: Str,
  ids: [Text],
  inputs: [List<Size>],
  notice: Str,
  job: Int,
) {
  require are_inputs(state, ids, inputs), 0 <= job < ids.size
  require every id in ids {
    not (has_checked(state, owner, id, notice) and reaches(state, wanted, id, notice))
  }

  require reaches(state, wanted, ids[job], notice)
  claim still_reaches(state, wanted, owner, ids[job], notice)

  if not met(state, wanted, ids[job], notice) {
    prove every source: Text, chain: Chain {
      if chain.length > 0
          and leads_to(state, ids[job], source, chain.length)
          and met(state, wanted, source, notice) {
        still_reaches(state, wanted, owner, ids[job], notice)
      }
    } by {
      source_comes_unchecked(state, wanted, owner, ids, inputs, notice, job, source, chain.length)
    }
  }
}
