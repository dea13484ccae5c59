// Lemmas on chains of stored jobs, in the words of affected.stet alone.
import ../affected {
  Chain, comes_unchecked, drew_on, inputs_of, is_discarded, is_open, is_owned_by, leads_to, met,
  reaches, still_reaches,
}
import ../state { State }

// What a job drew on.

pub proof fn draws_on(state: State, id: Str, source: Str, chain: Chain) {
  require chain.length > 0, leads_to(state, id, source, chain.length)
  claim drew_on(state, id, source)
}

proof fn one_more_link(state: State, id: Str, middle: Str, source: Str, length: Int) {
  require length >= 0, leads_to(state, id, middle, length)
  require any input in inputs_of(state, middle) { input == source }
  claim leads_to(state, id, source, length + 1)
  decreases length

  if length > 0
      and inputs_of(state, id).first_where(input => leads_to(state, input, middle, length - 1))
        is some(input) {
    one_more_link(state, input, middle, source, length - 1)
  }
}

pub proof fn draws_on_inputs(state: State, id: Str, middle: Str, source: Str) {
  require middle == id or drew_on(state, id, middle)
  require any input in inputs_of(state, middle) { input == source }
  claim drew_on(state, id, source)

  prove every chain: Chain {
    if chain.length >= 0 and leads_to(state, id, middle, chain.length) {
      drew_on(state, id, source)
    }
  } by {
    one_more_link(state, id, middle, source, chain.length)
  }
}

pub proof fn drew_on_by_an_input(state: State, id: Str, source: Str) {
  claim drew_on(state, id, source)
    == any input in inputs_of(state, id) { input == source or drew_on(state, input, source) }

  prove every chain: Chain {
    if chain.length > 0 and leads_to(state, id, source, chain.length) {
      any input in inputs_of(state, id) { input == source or drew_on(state, input, source) }
    }
  } by {
    if inputs_of(state, id).first_where(input => leads_to(state, input, source, chain.length - 1))
          is some(input)
        and chain.length > 1 {
      draws_on(state, input, source, Chain { length: chain.length - 1 })
    }
  }

  prove every input in inputs_of(state, id) {
    every chain: Chain {
      if chain.length >= 0 and leads_to(state, input, source, chain.length) {
        drew_on(state, id, source)
      }
    }
  } by {
    draws_on(state, id, source, Chain { length: chain.length + 1 })
  }

  if inputs_of(state, id).has(source) {
    prove leads_to(state, source, source, 0)
    draws_on(state, id, source, Chain { length: 1 })
  }
}

// What it means that a notice still reaches a job.

pub proof fn chain_has_source(
  state: State,
  wanted: Text?,
  owner: Str,
  id: Str,
  notice: Str,
  length: Int,
) {
  require comes_unchecked(state, wanted, owner, id, notice, length)
  claim any source: Text {
    leads_to(state, id, source, length) and met(state, wanted, source, notice)
  }

  decreases length

  if length > 0
      and inputs_of(state, id)
          .first_where(input => comes_unchecked(state, wanted, owner, input, notice, length - 1))
        is some(input) {
    chain_has_source(state, wanted, owner, input, notice, length - 1)
  }
}

pub proof fn still_reaching_reaches(state: State, wanted: Text?, owner: Str, id: Str, notice: Str) {
  require still_reaches(state, wanted, owner, id, notice)
  claim reaches(state, wanted, id, notice)

  prove every chain: Chain {
    if chain.length >= 0 and comes_unchecked(state, wanted, owner, id, notice, chain.length) {
      reaches(state, wanted, id, notice)
    }
  } by {
    chain_has_source(state, wanted, owner, id, notice, chain.length)
  }
}

pub proof fn open_means_reached(state: State, wanted: Text?, owner: Str, id: Str) {
  require is_owned_by(state, owner, id)
  claim is_open(state, wanted, id)
    == (not is_discarded(state, id)
      and any notice: Text { still_reaches(state, wanted, owner, id, notice) })
}
