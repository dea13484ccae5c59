// What answers must never do to anyone, in other words than those that define what's open. Nothing
// calls these, and the gate proves them.
import ./affected {
  Chain, comes_unchecked, drew_on, inputs_of, is_discarded, is_first, is_open, is_open_on,
  is_owned_by, leads_to, met,
}
import ./assessment { true_status }
import ./state { State }

// Each job used the next one's results, and the notice hit the last.
spec fn carries(state: State, wanted: Text?, jobs: [Text], notice: Str) -> Bool {
  jobs.size > 0
    and (every at in 1..jobs.size { inputs_of(state, jobs[at - 1]).has(jobs[at]) })
    and met(state, wanted, jobs[jobs.size - 1], notice)
}

// A warning is never lost. If a notice isn't open on my job, and I haven't discarded the job, then
// on any chain by which it comes there's a job of my own on which I've checked it.
pub proof fn only_my_answer_closes(
  state: State,
  wanted: Text?,
  me: Str,
  jobs: [Text],
  notice: Str,
) {
  require carries(state, wanted, jobs, notice), is_owned_by(state, me, jobs[0])
  claim is_open_on(state, wanted, jobs[0], notice)
    or is_discarded(state, jobs[0])
    or any id in jobs {
      is_owned_by(state, me, id)
        and state.answers.contents().get(id) is some(answer)
        and answer.checked.has(notice)
    }

  if every id in jobs { not affected.has_checked(state, me, id, notice) } {
    unchecked_chain(state, wanted, me, jobs, notice, 0)
  }
}

proof fn unchecked_chain(state: State, wanted: Text?, me: Str, jobs: [Text], notice: Str, at: Int) {
  require carries(state, wanted, jobs, notice), 0 <= at < jobs.size
  require every id in jobs { not affected.has_checked(state, me, id, notice) }
  claim comes_unchecked(state, wanted, me, jobs[at], notice, jobs.size - 1 - at)
  decreases jobs.size - at

  if at + 1 < jobs.size { unchecked_chain(state, wanted, me, jobs, notice, at + 1) }
}

spec fn differ_only_in_answers(a: State, b: State) -> Bool {
  identical(a.jobs, b.jobs) and identical(a.notices, b.notices)
}

// Nobody's answers change a job's status.
pub proof fn answers_change_no_status(a: State, b: State, wanted: Text?, id: Str) {
  require differ_only_in_answers(a, b)
  claim true_status(a, wanted, id) == true_status(b, wanted, id)

  same_sources(a, b, id)
}

proof fn same_sources(a: State, b: State, id: Str) {
  require differ_only_in_answers(a, b)
  claim every source: Text { drew_on(a, id, source) == drew_on(b, id, source) }

  prove every source: Text, chain: Chain {
    leads_to(a, id, source, chain.length) == leads_to(b, id, source, chain.length)
  } by {
    same_leads(a, b, id, source, chain.length)
  }
}

proof fn same_leads(a: State, b: State, id: Str, source: Str, length: Int) {
  require differ_only_in_answers(a, b)
  claim leads_to(a, id, source, length) == leads_to(b, id, source, length)
  decreases length

  if length > 0 {
    prove every input in inputs_of(a, id) {
      leads_to(a, input, source, length - 1) == leads_to(b, input, source, length - 1)
    } by {
      same_leads(a, b, input, source, length - 1)
    }
  }
}

spec fn differ_only_for_others(a: State, b: State, me: Str) -> Bool {
  differ_only_in_answers(a, b) and every id: Text {
    if is_owned_by(a, me, id) { a.answers.contents().get(id) == b.answers.contents().get(id) }
  }
}

// What's open on my job, and whether it's first, tell me nothing of anyone else's answers.
pub proof fn others_answers_dont_count(a: State, b: State, wanted: Text?, me: Str, id: Str) {
  require differ_only_for_others(a, b, me), is_owned_by(a, me, id)
  claim every notice: Text {
    is_open_on(a, wanted, id, notice) == is_open_on(b, wanted, id, notice)
  }

  claim is_first(a, wanted, id) == is_first(b, wanted, id)

  same_open(a, b, wanted, me, id)
  same_sources(a, b, id)
  prove every source: Text {
    if is_owned_by(a, me, source) { is_open(a, wanted, source) == is_open(b, wanted, source) }
  } by {
    same_open(a, b, wanted, me, source)
  }
}

proof fn same_open(a: State, b: State, wanted: Text?, me: Str, id: Str) {
  require differ_only_for_others(a, b, me), is_owned_by(a, me, id)
  claim every notice: Text {
    is_open_on(a, wanted, id, notice) == is_open_on(b, wanted, id, notice)
  }

  claim is_open(a, wanted, id) == is_open(b, wanted, id)

  prove every notice: Text, chain: Chain {
    comes_unchecked(a, wanted, me, id, notice, chain.length)
      == comes_unchecked(b, wanted, me, id, notice, chain.length)
  } by {
    same_chains(a, b, wanted, me, id, notice, chain.length)
  }
}

proof fn same_chains(
  a: State,
  b: State,
  wanted: Text?,
  me: Str,
  id: Str,
  notice: Str,
  length: Int,
) {
  require differ_only_for_others(a, b, me)
  claim comes_unchecked(a, wanted, me, id, notice, length)
    == comes_unchecked(b, wanted, me, id, notice, length)
  decreases length

  if length > 0 {
    prove every input in inputs_of(a, id) {
      comes_unchecked(a, wanted, me, input, notice, length - 1)
        == comes_unchecked(b, wanted, me, input, notice, length - 1)
    } by {
      same_chains(a, b, wanted, me, input, notice, length - 1)
    }
  }
}
