part of owners

// In all of these, `numbered` has the id of the job that has each number.

spec fn has_job_in(state: State, owner: Str, ids: [Text]) -> Bool {
  any id in ids { is_owned_by(state, owner, id) }
}

// These are stored jobs, each given once, and include all of an owner's jobs or none of them.
spec fn are_whole(state: State, ids: [Text]) -> Bool {
  ids.all_distinct(id => id) and every id in ids {
    state.jobs.contents().get(id) is some(job) and every other: Text {
      if is_owned_by(state, job.owner, other) { ids.has(other) }
    }
  }
}

spec fn is_affected_job_of(state: State, notice: Text, owner: Str, id: Str) -> Bool {
  is_owned_by(state, owner, id) and true_status(state, notice, id) is not :clear
}

// These are the owner's affected jobs, each given once.
spec fn are_jobs_of(state: State, notice: Text, owner: Str, ids: [Text]) -> Bool {
  ids.all_distinct(id => id)
    and every id: Text { ids.has(id) == is_affected_job_of(state, notice, owner, id) }
}

// The same, by their numbers.
spec fn are_numbers_of(
  state: State,
  notice: Text,
  owner: Str,
  numbered: [Text],
  jobs: [Size],
) -> Bool {
  opaque

  jobs.all_distinct(job => job)
    and (every job in jobs {
      job < numbered.size and is_affected_job_of(state, notice, owner, numbered[job])
    })
    and every id: Text {
      if is_affected_job_of(state, notice, owner, id) {
        any job in jobs { numbered.get(job) == some(id) }
      }
    }
}

spec fn ids_of(jobs: [Size], numbered: [Text]) -> List<Text> {
  jobs.map(job => numbered.get(job) else "")
}

proof fn numbers_give_ids(state: State, notice: Text, owner: Str, numbered: [Text], jobs: [Size]) {
  require are_numbers_of(state, notice, owner, numbered, jobs), numbered.all_distinct(id => id)
  claim are_jobs_of(state, notice, owner, ids_of(jobs, numbered))
}

proof fn affected_means_reached(state: State, notice: Text) {
  claim every id: Text {
    (true_status(state, notice, id) is not :clear) == reaches(state, notice, id, notice)
  }
}

proof fn groups_are_whole(
  state: State,
  found: Assessment,
  notice: Text,
  groups: Map<Text, List<Size>>,
) {
  require found.is_of(state, notice),
    found.asked <= found.ids.size,
    are_whole(state, found.ids[..found.asked])
  require every _, theirs in groups { theirs.all_distinct(job => job) and theirs.size > 0 }
  require every owner, theirs in groups {
    every job in theirs {
      job < found.asked and found.reached.has(job) and is_owned_by(state, owner, found.ids[job])
    }
  }

  require every job in 0..found.asked {
    if found.reached.has(job) and state.jobs.contents().get(found.ids[job]) is some(stored) {
      groups.get(stored.owner) is some(theirs) and theirs.has(job)
    }
  }

  claim every owner: Text {
    groups.has(owner)
      == (is_reached(state, notice, owner) and has_job_in(state, owner, found.ids[..found.asked]))
  }

  claim every owner, theirs in groups { are_numbers_of(state, notice, owner, found.ids, theirs) }

  assessment.parts_are_true(found, state, notice)
  affected_means_reached(state, notice)
  prove every owner, theirs in groups {
    is_affected_job_of(state, notice, owner, found.ids[theirs[0]])
      and has_job_in(state, owner, found.ids[..found.asked])
  }

  prove every owner: Text, id: Text {
    if has_job_in(state, owner, found.ids[..found.asked])
        and is_affected_job_of(state, notice, owner, id) {
      groups.get(owner) is some(theirs) and any job in theirs { found.ids.get(job) == some(id) }
    }
  } by {
    prove found.ids[..found.asked].has(id)
  }
}

proof fn counts_their_jobs(
  state: State,
  notice: Text,
  owner: Str,
  ids: [Text],
  test: fn(Text) -> Bool,
) {
  require are_jobs_of(state, notice, owner, ids)
  require every id: Text {
    if is_owned_by(state, owner, id) and test(id) { true_status(state, notice, id) is not :clear }
  }

  claim ids.count(test) == jobs_where(state, owner, test)

  ours = ids.filter(test)
  stored = state.jobs.contents().keys().filter(id => is_owned_by(state, owner, id) and test(id))
  pigeonhole(ours, id => id, stored)
  pigeonhole(stored, id => id, ours)
}

proof fn open_means_still_reached(state: State, notice: Text, owner: Str, id: Str) {
  require is_owned_by(state, owner, id)
  claim is_open(state, notice, id)
    == (is_kept(state, notice, id) and still_reaches(state, notice, owner, id, notice))

  prove every other: Text {
    if still_reaches(state, notice, owner, id, other) {
      other == notice and reaches(state, notice, id, notice)
    }
  } by {
    still_reaching_reaches(state, notice, owner, id, other)
  }
}

spec fn is_kept(state: State, notice: Text, id: Str) -> Bool {
  true_status(state, notice, id) is not :clear and not is_discarded(state, id)
}

spec fn stops_at(state: State, notice: Text, owner: Str, id: Str) -> Bool {
  has_checked(state, owner, id, notice) and reaches(state, notice, id, notice)
}

// The tally has taken in just the jobs that are `done`.
spec fn Tally.is_sum_of(self, state: State, notice: Text, numbered: [Text], done: [Text]) -> Bool {
  @direct_jobs == done.count(id => true_status(state, notice, id) is :direct)
    and @downstream_jobs == done.count(id => true_status(state, notice, id) is :downstream)
    and are_numbers(@kept, done.filter(id => is_kept(state, notice, id)), numbered)
    and are_numbers(@checked, done.filter(id => has_checked(state, @owner, id, notice)), numbered)
}

spec fn Tally.is_true(self, state: State, notice: Text, numbered: [Text]) -> Bool {
  opaque

  open_jobs = jobs_where(state, @owner, id => is_open(state, notice, id))
  @direct_jobs == jobs_where(state, @owner, id => true_status(state, notice, id) is :direct)
    and @downstream_jobs
      == jobs_where(state, @owner, id => true_status(state, notice, id) is :downstream)
    and (every job, id in numbered {
      (any each in @checked { each == job }) == stops_at(state, notice, @owner, id)
    })
    and (every job in @kept { job < numbered.size })
    and @kept.count(job => is_still_reached(state, notice, @owner, numbered, job)) == open_jobs
    and if @checked.size == 0 { @kept.size == open_jobs } else { true }
}

spec fn is_still_reached(
  state: State,
  notice: Text,
  owner: Str,
  numbered: [Text],
  job: Int,
) -> Bool {
  numbered.get(job) is some(id) and still_reaches(state, notice, owner, id, notice)
}

proof fn counts_match<A: Exact, B: Exact>(a: [A], f: fn(A) -> Bool, b: [B], g: fn(B) -> Bool) {
  require a.size == b.size, every i in 0..a.size { f(a[i]) == g(b[i]) }
  claim a.count(f) == b.count(g)
  decreases a.size

  if a.size > 0 { counts_match(a[..a.size - 1], f, b[..b.size - 1], g) }
}

proof fn open_are_counted(sum: Tally, state: State, notice: Text, numbered: [Text], ids: [Text]) {
  require are_jobs_of(state, notice, sum.owner, ids), sum.is_sum_of(state, notice, numbered, ids)
  claim sum.kept.count(job => is_still_reached(state, notice, sum.owner, numbered, job))
    == jobs_where(state, sum.owner, id => is_open(state, notice, id))

  kept = ids.filter(id => is_kept(state, notice, id))
  prove every id: Text {
    if is_owned_by(state, sum.owner, id) {
      is_open(state, notice, id)
        == (is_kept(state, notice, id) and still_reaches(state, notice, sum.owner, id, notice))
    }
  } by {
    open_means_still_reached(state, notice, sum.owner, id)
  }

  counts_match(
    sum.kept,
    job => is_still_reached(state, notice, sum.owner, numbered, job),
    kept,
    id => is_open(state, notice, id),
  )
  counts_their_jobs(state, notice, sum.owner, ids, id => is_open(state, notice, id))
}

proof fn checks_are_listed(sum: Tally, state: State, notice: Text, numbered: [Text], ids: [Text]) {
  require are_jobs_of(state, notice, sum.owner, ids), sum.is_sum_of(state, notice, numbered, ids)
  require numbered.all_distinct(id => id)
  claim every job, id in numbered {
    (any each in sum.checked { each == job }) == stops_at(state, notice, sum.owner, id)
  } by {
    affected_means_reached(state, notice)
    checked = ids.filter(each => has_checked(state, sum.owner, each, notice))
    prove checked.has(id) == stops_at(state, notice, sum.owner, id)
  }
}

proof fn unchecked_are_open(
  sum: Tally,
  state: State,
  notice: Text,
  found: Assessment,
  ids: [Text],
) {
  require found.is_of(state, notice), sum.is_sum_of(state, notice, found.ids, ids)
  require every id in found.ids { not stops_at(state, notice, sum.owner, id) }
  claim every job in sum.kept { is_still_reached(state, notice, sum.owner, found.ids, job) }

  prove every job in sum.kept { is_still_reached(state, notice, sum.owner, found.ids, job) } by {
    prove is_kept(state, notice, found.ids[job])
    unchecked_still_reaches(state, notice, sum.owner, found.ids, found.inputs.lists, notice, job)
  }
}

proof fn sum_is_true(sum: Tally, state: State, notice: Text, found: Assessment, ids: [Text]) {
  require found.is_of(state, notice), are_jobs_of(state, notice, sum.owner, ids)
  require sum.is_sum_of(state, notice, found.ids, ids)
  claim sum.is_true(state, notice, found.ids)

  counts_their_jobs(state, notice, sum.owner, ids, id => true_status(state, notice, id) is :direct)
  counts_their_jobs(
    state,
    notice,
    sum.owner,
    ids,
    id => true_status(state, notice, id) is :downstream,
  )
  checks_are_listed(sum, state, notice, found.ids, ids)
  open_are_counted(sum, state, notice, found.ids, ids)
  if sum.checked.size == 0 { unchecked_are_open(sum, state, notice, found, ids) }
}

spec fn are_tallies(all: [Tally], state: State, notice: Text, found: Assessment) -> Bool {
  found.is_of(state, notice) and every each in all { each.is_true(state, notice, found.ids) }
}

spec fn are_open_counts(counts: Map<Text, Int>, state: State, notice: Text) -> Bool {
  every owner, count in counts {
    count == jobs_where(state, owner, id => is_open(state, notice, id))
  }
}

proof fn search_finds_open(
  checker: Tally,
  state: State,
  notice: Text,
  found: Assessment,
  starts: BitSet,
  stops: BitSet,
  reached: Flows,
  search: Int,
) {
  require found.is_of(state, notice), checker.is_true(state, notice, found.ids)
  require every job, id in found.ids { starts.has(job) == is_direct(state, notice, id) }
  require every job: Int {
    stops.has(job) == any each in checker.checked { each == job }
  }

  require every job in 0..found.inputs.lists.size {
    reached.has_reached(search, job) == is_fed(found.inputs.lists, starts, stops, job)
  }

  claim checker.kept.count(job => reached.has_reached(search, job))
    == jobs_where(state, checker.owner, id => is_open(state, notice, id))

  (owner, ids, inputs) = (checker.owner, found.ids, found.inputs.lists)
  prove every job, id in ids {
    is_fed(inputs, starts, stops, job) == still_reaches(state, notice, owner, id, notice)
  } by {
    fed_is_still_reached(state, notice, owner, ids, inputs, notice, starts, stops, job)
  }
}
