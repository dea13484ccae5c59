part of triage

// In all of these, `ids` has the id of the job that has each number.

spec fn are_discarded(state: State, owner: Str, ids: [Text], discarded: BitSet) -> Bool {
  every job, id in ids {
    discarded.has(job) == (is_owned_by(state, owner, id) and is_discarded(state, id))
  }
}

spec fn has_check(checks: Checks, notice: Text, job: Int) -> Bool {
  checks.get(notice) is some(jobs) and any each in jobs { each == job }
}

spec fn are_checks(state: State, owner: Str, ids: [Text], checks: Checks) -> Bool {
  every job, id in ids {
    every notice: Text {
      has_check(checks, notice, job) == has_checked(state, owner, id, notice)
    }
  }
}

spec fn is_reach(
  state: State,
  wanted: Text?,
  owner: Str,
  ids: [Text],
  notice: Str,
  jobs: BitSet,
) -> Bool {
  opaque

  every job, id in ids {
    jobs.has(job) == still_reaches(state, wanted, owner, id, notice)
  }
}

spec fn are_still_reached(
  state: State,
  wanted: Text?,
  owner: Str,
  ids: [Text],
  by_notice: Map<Text, BitSet>,
) -> Bool {
  every job, id in ids {
    every notice: Text {
      still_reaches(state, wanted, owner, id, notice) == match by_notice.get(notice) {
        some(jobs) => jobs.has(job)
        none => reaches(state, wanted, id, notice)
      }
    }
  }
}

// A search for one notice, which stops where it's been checked.

proof fn checked_is_fed(
  state: State,
  wanted: Text?,
  owner: Str,
  ids: [Text],
  inputs: [List<Size>],
  notice: Str,
  starts: BitSet,
  stops: BitSet,
  reached: BitSet,
) {
  require are_inputs(state, ids, inputs)
  require every job, id in ids { starts.has(job) == met(state, wanted, id, notice) }
  require every job, id in ids { stops.has(job) == has_checked(state, owner, id, notice) }
  require every job in 0..ids.size { reached.has(job) == is_fed(inputs, starts, stops, job) }
  claim is_reach(state, wanted, owner, ids, notice, reached)

  prove every job, id in ids {
    is_fed(inputs, starts, stops, job) == still_reaches(state, wanted, owner, id, notice)
  } by {
    fed_is_still_reached(state, wanted, owner, ids, inputs, notice, starts, stops, job)
  }
}

// A search for all of the notices that haven't been checked.

spec fn is_reached_unchecked(state: State, wanted: Text?, checks: Checks, id: Str) -> Bool {
  any notice: Text {
    not checks.has(notice) and reaches(state, wanted, id, notice)
  }
}

proof fn unchecked_are_fed(
  state: State,
  wanted: Text?,
  found: Assessment,
  checks: Checks,
  is_checked: [Bool],
  starts: BitSet,
  stops: BitSet,
) {
  require found.is_of(state, wanted), every job: Int { not stops.has(job) }
  require is_checked == found.faults.notices.map(notice => checks.has(notice))
  require every job: Int {
    starts.has(job)
      == any fault, checked in is_checked { not checked and has_hit(found.hits, job, fault) }
  }

  claim every job, id in found.ids {
    is_fed(found.inputs.lists, starts, stops, job)
      == is_reached_unchecked(state, wanted, checks, id)
  }

  assessment.parts_are_true(found, state, wanted)
  (ids, inputs) = (found.ids, found.inputs.lists)

  prove every source: Text, notice: Text {
    if not checks.has(notice) and met(state, wanted, source, notice) {
      is_start(ids, starts, source)
    }
  }

  prove every job, id in ids {
    if is_fed(inputs, starts, stops, job) { is_reached_unchecked(state, wanted, checks, id) }
  } by {
    fed_has_source(state, ids, inputs, starts, stops, job)
  }

  prove every job, id in ids {
    every source: Text {
      if (source == id or drew_on(state, id, source)) and is_start(ids, starts, source) {
        is_fed(inputs, starts, stops, job)
      }
    }
  } by {
    source_feeds(state, ids, inputs, starts, stops, job, source)
  }
}

// The two kinds of search together.

// Each notice is in one of the searches, or reaches nothing.
proof fn all_are_covered(
  state: State,
  wanted: Text?,
  owner: Str,
  found: Assessment,
  checks: Checks,
  by_notice: Map<Text, BitSet>,
  unchecked: BitSet,
  all: BitSet,
) {
  require found.is_of(state, wanted), are_checks(state, owner, found.ids, checks)
  require every notice: Text {
    by_notice.has(notice) == (checks.has(notice) and found.faults.notices.has(notice))
  }

  require every notice, jobs in by_notice {
    is_reach(state, wanted, owner, found.ids, notice, jobs)
  }

  require every job, id in found.ids {
    unchecked.has(job) == is_reached_unchecked(state, wanted, checks, id)
  }

  require every job in 0..found.ids.size {
    all.has(job) == (unchecked.has(job) or any _, jobs in by_notice { jobs.has(job) })
  }

  claim are_still_reached(state, wanted, owner, found.ids, by_notice)
  claim every job, id in found.ids {
    all.has(job) == any notice: Text { still_reaches(state, wanted, owner, id, notice) }
  }

  prove every id: Text, notice: Text {
    if still_reaches(state, wanted, owner, id, notice) {
      reaches(state, wanted, id, notice) and found.faults.notices.has(notice)
    }
  } by {
    still_reaching_reaches(state, wanted, owner, id, notice)
  }

  prove every job, id in found.ids {
    every notice: Text {
      if not by_notice.has(notice) and reaches(state, wanted, id, notice) {
        not checks.has(notice) and still_reaches(state, wanted, owner, id, notice)
      }
    }
  } by {
    unchecked_still_reaches(state, wanted, owner, found.ids, found.inputs.lists, notice, job)
  }

  prove every notice, jobs in by_notice {
    every job, id in found.ids {
      jobs.has(job) == still_reaches(state, wanted, owner, id, notice)
    }
  }
}

// What's first.

spec fn drew_on_own_open(state: State, wanted: Text?, owner: Str, id: Str) -> Bool {
  any source: Text {
    drew_on(state, id, source)
      and is_owned_by(state, owner, source)
      and affected.is_open(state, wanted, source)
  }
}

proof fn input_is_in_doubt(
  state: State,
  wanted: Text?,
  owner: Str,
  ids: [Text],
  inputs: [List<Size>],
  starts: BitSet,
  stops: BitSet,
  job: Int,
) {
  require is_free(state, ids, inputs, stops), 0 <= job < ids.size
  require every other, id in ids {
    starts.has(other) == (is_owned_by(state, owner, id) and affected.is_open(state, wanted, id))
  }

  claim drew_on_own_open(state, wanted, owner, ids[job])
    == any input in inputs[job] { is_fed(inputs, starts, stops, input) }

  prove every at, input in inputs[job] {
    if is_fed(inputs, starts, stops, input) { drew_on_own_open(state, wanted, owner, ids[job]) }
  } by {
    fed_has_source(state, ids, inputs, starts, stops, input)
    prove inputs_of(state, ids[job])[at] == ids[input]
    prove every source in ids {
      if source == ids[input] or drew_on(state, ids[input], source) {
        drew_on(state, ids[job], source)
      }
    } by {
      drew_on_by_an_input(state, ids[job], source)
    }
  }

  prove every source: Text {
    if drew_on(state, ids[job], source)
        and is_owned_by(state, owner, source)
        and affected.is_open(state, wanted, source) {
      any input in inputs[job] { is_fed(inputs, starts, stops, input) }
    }
  } by {
    if inputs_of(state, ids[job])
          .find_where(input => input == source or drew_on(state, input, source))
        is some(at) {
      source_feeds(state, ids, inputs, starts, stops, inputs[job][at], source)
    }
  }
}

proof fn firsts_are_true(
  triage: Triage,
  state: State,
  wanted: Text?,
  starts: BitSet,
  stops: BitSet,
  in_doubt: BitSet,
) {
  require triage.is_of(state, wanted), every job: Int { not stops.has(job) }
  require every job, id in triage.found.ids {
    starts.has(job) == (triage.open.has(job) and is_owned_by(state, triage.owner, id))
  }

  require every job in 0..triage.found.inputs.lists.size {
    in_doubt.has(job) == is_fed(triage.found.inputs.lists, starts, stops, job)
  }

  claim triage.found.inputs.lists.size == triage.found.ids.size
  claim every job, id in triage.found.ids {
    if is_owned_by(state, triage.owner, id) {
      affected.is_first(state, wanted, id)
        == (starts.has(job)
          and not any input in triage.found.inputs.lists[job] { in_doubt.has(input) })
    }
  } by {
    input_is_in_doubt(
      state, wanted, triage.owner, triage.found.ids, triage.found.inputs.lists, starts, stops, job,
    )
  }
}
