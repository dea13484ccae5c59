// What it means for a stored job to be affected, in terms of the stored rows alone. Only claims use
// this. `wanted` narrows a question to one notice, and is none if it's about all of them.
import ./blocks { Block, max_machines, max_second, share_a_moment_on_a_machine }
import ./state { State }

// The fault of this notice, if it stands and is among those asked about.
pub spec fn counted_fault(state: State, wanted: Text?, notice: Str) -> Block? {
  posted = state.notices.contents().get(notice) else return none
  if posted.withdrawn_at is not none or (wanted is some(only) and only != notice) { return none }
  posted.fault
}

pub spec fn met(state: State, wanted: Text?, id: Str, notice: Str) -> Bool {
  state.jobs.contents().get(id) is some(job)
    and counted_fault(state, wanted, notice) is some(fault)
    and share_a_moment_on_a_machine(job.run, fault)
}

pub spec fn is_direct(state: State, wanted: Text?, id: Str) -> Bool {
  any notice: Text { met(state, wanted, id, notice) }
}

// A job whose record hasn't come has no inputs.
pub spec fn inputs_of(state: State, id: Str) -> List<Text> {
  if state.jobs.contents().get(id) is some(job) { job.inputs } else { [] }
}

// Going from a job to one of its inputs, `length` times over, can lead from `id` to `source`.
pub spec fn leads_to(state: State, id: Str, source: Str, length: Int) -> Bool {
  decreases length

  if length <= 0 { return id == source }
  any input in inputs_of(state, id) { leads_to(state, input, source, length - 1) }
}

pub spec data Chain { length: Int }

// The job `id` used the results of `source`, however indirectly.
pub spec fn drew_on(state: State, id: Str, source: Str) -> Bool {
  any chain: Chain {
    chain.length > 0 and leads_to(state, id, source, chain.length)
  }
}

pub spec fn is_downstream(state: State, wanted: Text?, id: Str) -> Bool {
  any source: Text {
    drew_on(state, id, source) and is_direct(state, wanted, source)
  }
}

// These are just the notices that were met by a job whose results the job `id` drew on.
pub spec fn are_upstream(notices: [Text], state: State, wanted: Text?, id: Str) -> Bool {
  opaque

  every notice: Text {
    notices.has(notice) == any source: Text {
      drew_on(state, id, source) and met(state, wanted, source, notice)
    }
  }
}

pub spec fn is_discarded(state: State, id: Str) -> Bool {
  state.answers.contents().get(id) is some(answer) and answer.discarded
}

pub spec fn is_owned_by(state: State, owner: Str, id: Str) -> Bool {
  state.jobs.contents().get(id) is some(job) and job.owner == owner
}

pub spec fn has_checked(state: State, owner: Str, id: Str, notice: Str) -> Bool {
  is_owned_by(state, owner, id)
    and state.answers.contents().get(id) is some(answer)
    and answer.checked.has(notice)
}

// The notice hit the job, or one that it drew on.
pub spec fn reaches(state: State, wanted: Text?, id: Str, notice: Str) -> Bool {
  met(state, wanted, id, notice) or any source: Text {
    drew_on(state, id, source) and met(state, wanted, source, notice)
  }
}

// A chain of this many links leads from `id` to a job that the notice hit, and `owner` has checked
// the notice on none of the chain's jobs.
pub spec fn comes_unchecked(
  state: State,
  wanted: Text?,
  owner: Str,
  id: Str,
  notice: Str,
  length: Int,
) -> Bool {
  decreases length

  if has_checked(state, owner, id, notice) { return false }
  if length <= 0 { return met(state, wanted, id, notice) }
  any input in inputs_of(state, id) {
    comes_unchecked(state, wanted, owner, input, notice, length - 1)
  }
}

pub spec fn still_reaches(state: State, wanted: Text?, owner: Str, id: Str, notice: Str) -> Bool {
  opaque

  any chain: Chain {
    chain.length >= 0 and comes_unchecked(state, wanted, owner, id, notice, chain.length)
  }
}

pub spec fn is_open_on(state: State, wanted: Text?, id: Str, notice: Str) -> Bool {
  state.jobs.contents().get(id) is some(job)
    and not is_discarded(state, id)
    and still_reaches(state, wanted, job.owner, id, notice)
}

pub spec fn is_open(state: State, wanted: Text?, id: Str) -> Bool {
  opaque

  any notice: Text { is_open_on(state, wanted, id, notice) }
}

pub spec fn is_first(state: State, wanted: Text?, id: Str) -> Bool {
  opaque

  state.jobs.contents().get(id) is some(job)
    and is_open(state, wanted, id)
    and not any source: Text {
      drew_on(state, id, source)
        and is_owned_by(state, job.owner, source)
        and is_open(state, wanted, source)
    }
}

pub spec fn is_faulty(state: State, wanted: Text?, machine: Int, second: Int) -> Bool {
  any notice: Text {
    counted_fault(state, wanted, notice) is some(fault) and fault.covers(machine, second)
  }
}

// How many pairs of a machine and a second pass the test.
pub spec fn time_where(counts: fn(Int, Int) -> Bool) -> Int {
  range_list(0, max_machines)
    .sum(machine => range_list(0, max_second).count(second => counts(machine, second)))
}

pub proof fn same_time(a: fn(Int, Int) -> Bool, b: fn(Int, Int) -> Bool) {
  require every machine in 0..max_machines {
    every second in 0..max_second { a(machine, second) == b(machine, second) }
  }

  claim time_where(a) == time_where(b)
}
