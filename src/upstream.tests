import random
import tasks
import ./assessment { assess }
import ./blocks { Machine }
import ./fixtures { add_job, add_notice, little_memory, short_chain }

test "a job gets the notices that hit what it drew on, and not its own" {
  found = assess(short_chain(), none, Set.of(["plot"]))
  expect Upstream(found, ["plot"]).notices("plot") == ["memory", "network"]
  expect Upstream(found, ["refine"]).notices("refine") == ["memory"]
}

test "only a notice that was assessed can be upstream" {
  found = assess(short_chain(), "memory", Set.of(["plot"]))
  expect Upstream(found, ["plot"]).notices("plot") == ["memory"]
}

test "jobs that met the same notices take memory for that list once" {
  var state = State {}
  for n in 0..300 { add_notice(edit state, n.zero_pad(3), 0) }
  ids = List.filled_by(2_000, n => "{n}")
  for n, id in ids { add_job(edit state, id, 0, ["{n - 1}"]) }
  notices = tasks.isolated(
    limits: little_memory,
    () => Upstream(assess(state, none, Set.of(ids)), ["1999"]).notices("1999"),
  )
  expect notices.size == 300
}

const history = 30_000

type History = chain | braid | both_ways

// Each of the first 100 jobs met a notice of its own. One verdict takes about half of the limit.
test "the verdicts of a full page don't each take a search of their own" {
  set_time_limit(120s)
  var state = State {}
  distances: List<Int> = match each(History.all) {
    :chain => [1]
    :braid => [1, 2, 1_000]
    :both_ways => [1, -1]
  }

  for n in 0..100 { add_notice(edit state, n.zero_pad(3), Machine(n)) }
  for n in 0..history {
    add_job(edit state, "{n}", Machine(min(n, 100)), distances.map(back => "{n - back}"))
  }

  page = List.filled_by(200, n => "{history - 1 - 10 * n}")
  tasks.isolated(limits: tasks.Limits { cpu: :total(200ms) }, () => {
    found = assess(state, none, Set.of(page))
    upstream = Upstream(found, page)
    for id in page { expect upstream.notices(id) == found.faults.notices }
  })
}

// The model in scenes/model.tests has six jobs, and so never fills a batch of searches.
test "each of many jobs gets the notices that reach one of its inputs" (seed: u64) {
  var state = State {}, rng = random.new(seed)
  (ids, notices) = (List.filled_by(150, n => "{n}"), List.filled_by(5, n => "{n}"))
  for n, notice in notices { add_notice(edit state, notice, Machine(n)) }

  // A job's inputs are near it, and may be later ones, so there are cycles.
  inputs = List.filled_by(150, n => List.filled_by(rng.below(3), _ => "{n + 3 - rng.below(10)}"))
  for n, id in ids { add_job(edit state, id, Machine(rng.below(20)), inputs[n]) }

  found = assess(state, none, Set.of(ids))
  upstream = Upstream(found, ids)
  for notice in notices {
    alone = assess(state, notice, Set.of(ids))
    for n, id in ids {
      expect upstream.notices(id).has(notice)
        == inputs[n].any(input => alone.status(input) is not :clear)
    }
  }
}
