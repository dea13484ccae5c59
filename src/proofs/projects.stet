part of projects

spec fn are_asked(ids: [Text], state: State, project: Str, question: Question) -> Bool {
  (every id in ids { is_asked(state, project, question, id) }) and every id: Text {
    if is_asked(state, project, question, id) { ids.has(id) }
  }
}

spec fn has_faults(ledger: Ledger, state: State, wanted: Text?) -> Bool {
  every machine: Int, second: Int {
    is_covered(ledger.faults, machine, second) == is_faulty(state, wanted, machine, second)
  }
}

spec fn was_running(state: State, id: Str, machine: Int, second: Int) -> Bool {
  state.jobs.contents().get(id) is some(job) and job.run.covers(machine, second)
}

// The ledger has taken in just these jobs.
spec fn has_runs(ledger: Ledger, state: State, wanted: Text?, ids: [Text]) -> Bool {
  opaque

  (every machine: Int, second: Int {
    is_covered(ledger.direct.added, machine, second) == any id in ids {
      true_status(state, wanted, id) is :direct and was_running(state, id, machine, second)
    }
  })
    and (every machine: Int, second: Int {
      is_covered(ledger.all.added, machine, second) == any id in ids {
        true_status(state, wanted, id) is not :clear and was_running(state, id, machine, second)
      }
    })
    and every machine: Int, second: Int {
      is_covered(ledger.discarded.added, machine, second) == any id in ids {
        true_status(state, wanted, id) is not :clear
          and is_discarded(state, id)
          and was_running(state, id, machine, second)
      }
    }
}

proof fn one_more_run(
  before: Ledger,
  after: Ledger,
  state: State,
  wanted: Text?,
  ids: [Text],
  at: Int,
) {
  require 0 <= at < ids.size, has_runs(before, state, wanted, ids[..at])

  spec status = true_status(state, wanted, ids[at])

  require if status is :clear {
    identical(after, before)
  } else {
    state.jobs.contents().get(ids[at]) is some(job)
      and after.follows(before, job.run, status is :direct, is_discarded(state, ids[at]))
  }

  claim has_runs(after, state, wanted, ids[..at + 1])
}

proof fn totals_are_true(
  time: Totals,
  state: State,
  project: Str,
  question: Question,
  ids: [Text],
  ledger: Ledger,
) {
  require are_asked(ids, state, project, question), time.are_of(ledger)
  require has_faults(ledger, state, question.notice), has_runs(ledger, state, question.notice, ids)
  claim are_true_totals(time, state, project, question)

  affected.same_time(
    (machine, second) => is_covered(ledger.direct.added, machine, second)
      and is_covered(ledger.faults, machine, second),
    (machine, second) => is_used(state, project, question, :direct, machine, second)
      and is_faulty(state, question.notice, machine, second),
  )
  affected.same_time(
    (machine, second) => is_covered(ledger.direct.added, machine, second),
    (machine, second) => is_used(state, project, question, :direct, machine, second),
  )
  affected.same_time(
    (machine, second) => is_covered(ledger.all.added, machine, second),
    (machine, second) => is_used(state, project, question, :direct, machine, second)
      or is_used(state, project, question, :downstream, machine, second),
  )
  affected.same_time(
    (machine, second) => is_covered(ledger.discarded.added, machine, second),
    (machine, second) => is_lost(state, project, question, machine, second),
  )
}
