import tasks
import ./blocks { Block, Second, Span }
import ./state { Answer, Job, Notice }

fn during(second: Int) -> Block {
  Block {
    machines: blocks.ranges_of([0]),
    time: Span { start: Second(second), end: Second(second + 1) },
  }
}

// Each job of one long chain is hit by a notice of its own.
test "notices that haven't been checked take no search or memory of their own" {
  var state = State {}
  ids = List.filled_by(40_000, n => "{n}")
  for n, id in ids {
    state.notices.insert(id, Notice {
      summary: "Bad",
      fault: during(n),
      list: "",
      posted_at: Moment.epoch(),
    })

    state.jobs.insert(id, Job {
      owner: "ann",
      project: "climate",
      run: during(n),
      inputs: ["{n - 1}"],
    })
  }

  state.answers.insert("0", Answer { checked: ["0"], discarded: false, note: none })
  open_jobs = tasks.isolated(limits: tasks.Limits { cpu: :total(3s), memory: 64 << 20 }, () => {
    triage = Triage(state, none, "ann", ids)
    ids.count(id => triage.is_open(id))
  })

  expect open_jobs == ids.size - 1
}
