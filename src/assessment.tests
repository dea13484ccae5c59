import tasks
import ./blocks { Machine }
import ./fixtures { block, job_on, little_memory, notice_on, short_chain }

test "asking about one job follows all that it drew on" {
  state = short_chain()
  found = assess(state, none, Set.of(["plot"]))
  expect found.status("plot") == :downstream
  expect found.status("refine") == :direct
  expect found.status("mesh") == :clear and found.status("unheard-of") == :clear
}

test "one notice can be assessed by itself" {
  state = short_chain()
  found = assess(state, "memory", Set.of(["plot"]))
  expect found.status("refine") == :downstream
  expect standing_faults(state, "mistake") == Faults {}
  expect standing_faults(state, "nothing") fails error.Error { status: 404, .. }
}

test "withdrawn notices with long lists don't use up a report's memory" {
  var state = short_chain()
  notice = Notice { ..notice_on(block([0]), Moment.epoch()), list: "n".repeat(500_000) }
  for n in 0..40 { state.notices.insert("long{n}", notice) }

  status = tasks.isolated(
    limits: little_memory,
    () => assess(state, none, Set.of(["mesh"])).status("mesh"),
  )
  expect status == :clear
}

type Bulk = summary | list | machines

// Only a standing notice's machines and time matter to a report, so nothing else may add to it.
test "a report takes no memory for notices' text, or for those that don't count" (
  bulk: Bulk,
  is_withdrawn: Bool,
  is_narrowed: Bool,
) {
  var notice = notice_on(block([3]))
  if is_withdrawn { notice.withdrawn_at = Moment.epoch() }
  match bulk {
    :summary => notice.summary = "n".repeat(4_000)
    :list => notice.list = "n".repeat(4_000)
    :machines => if is_withdrawn or is_narrowed {
      notice.fault = block(List.filled_by(250, i => Machine(3 + 2 * i)))
    }
  }

  var state = short_chain()
  for n in 0..1_000 { state.notices.insert("bulky{n}", notice) }
  wanted: Text? = if is_narrowed { "memory" } else { none }
  status = tasks.isolated(
    limits: little_memory,
    () => assess(state, wanted, Set.of(["plot"])).status("plot"),
  )
  expect status == :downstream
}

// The notices and the jobs take turns on one machine, a second each. So no job meets a notice.
const history = 30_000

fn expect_quickly_clear(take state: State) {
  ids = List.filled_by(history, n => "{n}")
  for n, id in ids {
    run = block([0], 2 * n + 1, 2 * n + 2)
    state.jobs.insert(id, job_on(run))
  }

  is_clear = tasks.isolated(limits: tasks.Limits { cpu: :total(3s) }, () => {
    found = assess(state, none, Set.of(ids))
    ids.all(id => found.status(id) is :clear)
  })

  expect is_clear
}

test "years of notices don't make a report too slow" {
  var state = State {}
  for n in 0..history {
    state.notices.insert(n.zero_pad(5), notice_on(block([0], 2 * n, 2 * n + 1)))
  }

  expect_quickly_clear(state)
}

type Posting = in_order | latest_first | shuffled
type Few = Int where 0 <= it <= 10

// A notice that's open until further notice is near every later job, but mustn't make others so.
test "a report's time doesn't grow with the notices from other times" (
  posting: Posting,
  open_ended: Few,
) {
  set_time_limit(120s)
  var state = State {}
  for n in 0..history {
    place = match posting {
      :in_order => n
      :latest_first => history - n
      :shuffled => n * 7_919 % history
    }

    state.notices.insert(place.zero_pad(5), notice_on(block([0], 2 * n, 2 * n + 1)))
  }

  for n in 0..open_ended {
    state.notices.insert("open{n}", notice_on(block([1], n * history / 5, blocks.max_second)))
  }

  expect_quickly_clear(state)
}
