import tasks
import ./fixtures { block, check_of, job_on, notice_on }

// Each job of one long chain is hit by a notice of its own.
test "notices that haven't been checked take no search or memory of their own" {
  var state = State {}
  ids = List.filled_by(40_000, n => "{n}")
  for n, id in ids {
    state.notices.insert(id, notice_on(block([0], n, n + 1)))
    state.jobs.insert(id, job_on(block([0], n, n + 1), ["{n - 1}"]))
  }

  state.answers.insert("0", check_of("0"))
  open_jobs = tasks.isolated(limits: tasks.Limits { cpu: :total(3s), memory: 64 << 20 }, () => {
    triage = Triage(state, none, "ann", ids)
    ids.count(id => triage.is_open(id))
  })

  expect open_jobs == ids.size - 1
}
