import random
import tasks
import ./blocks { Machine }
import ./fixtures { add_job, add_notice, block, job_on, notice_on, short_chain }
import ./upstream { Upstream }

fn Assessment.upstream_notices(self, id: Text) -> List<Text> { Upstream(self, [id]).notices(id) }

test "asking about one job follows all that it drew on" {
  state = short_chain()
  found = assess(state, none, Set.of(["plot"]))
  expect found.status("plot") == :downstream
    and found.upstream_notices("plot") == ["memory", "network"]
  expect found.status("refine") == :direct and found.upstream_notices("refine") == ["memory"]
  expect found.status("mesh") == :clear and found.status("unheard-of") == :clear
}

test "one notice can be assessed by itself" {
  state = short_chain()
  found = assess(state, "memory", Set.of(["plot"]))
  expect found.status("refine") == :downstream and found.upstream_notices("plot") == ["memory"]
  expect standing_faults(state, "mistake") == Faults {}
  expect standing_faults(state, "nothing") fails error.Error { status: 404, .. }
}

// A request may use 1 GiB. These tests scale that down, and their data with it.
const little_memory = tasks.Limits { memory: 2 << 20 }

test "withdrawn notices with long lists don't use up a report's memory" {
  var state = short_chain()
  notice = Notice { ..notice_on(block([0]), Moment.epoch()), list: "n".repeat(500_000) }
  for n in 0..40 { state.notices.insert("long{n}", notice) }

  status = tasks.isolated(
    limits: little_memory,
    () => assess(state, none, Set.of(["mesh"])).status("mesh"),
  )
  expect status == :clear
}

type Bulk = summary | list | machines

// Only a standing notice's machines and time matter to a report, so nothing else may add to it.
test "a report takes no memory for notices' text, or for those that don't count" (
  bulk: Bulk,
  is_withdrawn: Bool,
  is_narrowed: Bool,
) {
  var notice = notice_on(block([3]))
  if is_withdrawn { notice.withdrawn_at = Moment.epoch() }
  match bulk {
    :summary => notice.summary = "n".repeat(4_000)
    :list => notice.list = "n".repeat(4_000)
    :machines => if is_withdrawn or is_narrowed {
      notice.fault = block(List.filled_by(250, i => Machine(3 + 2 * i)))
    }
  }

  var state = short_chain()
  for n in 0..1_000 { state.notices.insert("bulky{n}", notice) }
  wanted: Text? = if is_narrowed { "memory" } else { none }
  status = tasks.isolated(
    limits: little_memory,
    () => assess(state, wanted, Set.of(["plot"])).status("plot"),
  )
  expect status == :downstream
}

// The notices and the jobs take turns on one machine, a second each. So no job meets a notice.
const history = 30_000

fn expect_quickly_clear(take state: State) {
  ids = List.filled_by(history, n => "{n}")
  for n, id in ids {
    run = block([0], 2 * n + 1, 2 * n + 2)
    state.jobs.insert(id, job_on(run))
  }

  is_clear = tasks.isolated(limits: tasks.Limits { cpu: :total(3s) }, () => {
    found = assess(state, none, Set.of(ids))
    ids.all(id => found.status(id) is :clear)
  })

  expect is_clear
}

test "years of notices don't make a report too slow" {
  var state = State {}
  for n in 0..history {
    state.notices.insert(n.zero_pad(5), notice_on(block([0], 2 * n, 2 * n + 1)))
  }

  expect_quickly_clear(state)
}

type Posting = in_order | latest_first | shuffled
type Few = Int where 0 <= it <= 10

// A notice that's open until further notice is near every later job, but mustn't make others so.
test "a report's time doesn't grow with the notices from other times" (
  posting: Posting,
  open_ended: Few,
) {
  set_time_limit(120s)
  var state = State {}
  for n in 0..history {
    place = match posting {
      :in_order => n
      :latest_first => history - n
      :shuffled => n * 7_919 % history
    }

    state.notices.insert(place.zero_pad(5), notice_on(block([0], 2 * n, 2 * n + 1)))
  }

  for n in 0..open_ended {
    state.notices.insert("open{n}", notice_on(block([1], n * history / 5, blocks.max_second)))
  }

  expect_quickly_clear(state)
}

test "jobs that met the same notices take memory for that list once" {
  var state = State {}
  for n in 0..300 { add_notice(edit state, n.zero_pad(3), 0) }
  ids = List.filled_by(2_000, n => "{n}")
  for n, id in ids { add_job(edit state, id, 0, ["{n - 1}"]) }
  notices = tasks.isolated(
    limits: little_memory,
    () => assess(state, none, Set.of(ids)).upstream_notices("1999"),
  )
  expect notices.size == 300
}

type History = chain | braid | both_ways

// Each of the first 100 jobs met a notice of its own. One verdict takes about half of the limit.
test "the verdicts of a full page don't each take a search of their own" {
  set_time_limit(120s)
  var state = State {}
  distances: List<Int> = match each(History.all) {
    :chain => [1]
    :braid => [1, 2, 1_000]
    :both_ways => [1, -1]
  }

  for n in 0..100 { add_notice(edit state, n.zero_pad(3), Machine(n)) }
  for n in 0..history {
    add_job(edit state, "{n}", Machine(min(n, 100)), distances.map(back => "{n - back}"))
  }

  page = List.filled_by(200, n => "{history - 1 - 10 * n}")
  tasks.isolated(limits: tasks.Limits { cpu: :total(200ms) }, () => {
    found = assess(state, none, Set.of(page))
    upstream = Upstream(found, page)
    for id in page { expect upstream.notices(id) == found.faults.notices }
  })
}

// The model in main.tests has six jobs, and so never fills a batch of searches.
test "each of many jobs gets the notices that reach one of its inputs" (seed: u64) {
  var state = State {}, rng = random.new(seed)
  (ids, notices) = (List.filled_by(150, n => "{n}"), List.filled_by(5, n => "{n}"))
  for n, notice in notices { add_notice(edit state, notice, Machine(n)) }

  // A job's inputs are near it, and may be later ones, so there are cycles.
  inputs = List.filled_by(150, n => List.filled_by(rng.below(3), _ => "{n + 3 - rng.below(10)}"))
  for n, id in ids { add_job(edit state, id, Machine(rng.below(20)), inputs[n]) }

  found = assess(state, none, Set.of(ids))
  upstream = Upstream(found, ids)
  for notice in notices {
    alone = assess(state, notice, Set.of(ids))
    for n, id in ids {
      expect upstream.notices(id).has(notice)
        == inputs[n].any(input => alone.status(input) is not :clear)
    }
  }
}
