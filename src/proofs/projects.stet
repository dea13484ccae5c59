part of projects

spec fn are_asked(ids: [Text], state: State, project: Str, question: Question) -> Bool {
  (every id in ids { is_asked(state, project, question, id) }) and every id: Text {
    if is_asked(state, project, question, id) { ids.has(id) }
  }
}

spec fn are_runs(
  all: [Block],
  state: State,
  project: Str,
  question: Question,
  status: Status,
) -> Bool {
  opaque

  every machine: Int, second: Int {
    is_covered(all, machine, second) == is_used(state, project, question, status, machine, second)
  }
}

spec fn are_lost_runs(all: [Block], state: State, project: Str, question: Question) -> Bool {
  opaque

  every machine: Int, second: Int {
    is_covered(all, machine, second) == is_lost(state, project, question, machine, second)
  }
}

proof fn lost_was_used(
  state: State,
  project: Str,
  question: Question,
  direct: [Block],
  downstream: [Block],
  discarded: [Block],
) {
  require are_runs(direct, state, project, question, :direct)
  require are_runs(downstream, state, project, question, :downstream)
  require are_lost_runs(discarded, state, project, question)
  claim exposure.are_among(discarded, direct + downstream)
}

proof fn totals_are_true(
  time: Totals,
  state: State,
  project: Str,
  question: Question,
  direct: [Block],
  downstream: [Block],
  discarded: [Block],
  faults: Faults,
) {
  require are_runs(direct, state, project, question, :direct)
  require are_runs(downstream, state, project, question, :downstream)
  require are_lost_runs(discarded, state, project, question), time.discarded == area(discarded)
  require faults.are_standing(state, question.notice)
  require time.exposed == range_list(0, max_machines)
    .sum(machine => exposure.exposed_on(direct, faults.blocks, machine))
  require time.direct == area(direct), time.total == area(direct + downstream)
  require time.downstream == time.total - time.direct
  claim are_true_totals(time, state, project, question)

  assessment.faults_cover(faults, state, question.notice)
  affected.same_time(
    (machine, second) => is_covered(direct, machine, second)
      and is_covered(faults.blocks, machine, second),
    (machine, second) => is_used(state, project, question, :direct, machine, second)
      and is_faulty(state, question.notice, machine, second),
  )
  affected.same_time(
    (machine, second) => is_covered(direct, machine, second),
    (machine, second) => is_used(state, project, question, :direct, machine, second),
  )
  affected.same_time(
    (machine, second) => is_covered(direct + downstream, machine, second),
    (machine, second) => is_used(state, project, question, :direct, machine, second)
      or is_used(state, project, question, :downstream, machine, second),
  )
  affected.same_time(
    (machine, second) => is_covered(discarded, machine, second),
    (machine, second) => is_lost(state, project, question, machine, second),
  )
}
