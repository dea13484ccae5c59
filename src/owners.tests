import random
import tasks
import ./fixtures { block, check_of, job_on, notice_on }
import ./state { Answer }
import ./triage { Triage }
import ./upstream { Upstream }

// Notice "n" hits the jobs numbered below `hit`.
fn with_notice(hit: Int) -> State {
  var state = State {}
  state.notices.insert("n", notice_on(block([0], 0, hit)))
  state
}

fn add_numbered_job(edit state: State, number: Int, owner: Str, inputs: [Int]) {
  run = block([0], number, number + 1)
  state.jobs.insert("{number}", job_on(run, inputs.map(input => "{input}"), owner))
}

fn all_entries(state: State) -> List<Entry> {
  ids = Set.of(state.jobs.all().keys())
  entries_for(state, "n", ids)
}

// The model in scenes/model.tests has two owners, and so never fills a batch of searches.
test "each of many owners gets the counts that their inbox has" (seed: u64) {
  var state = with_notice(3), rng = random.new(seed)
  for number in 0..450 {
    // A job's inputs are near it, and may be later ones, so there are cycles.
    inputs = [number - 1 - rng.below(2), number + 2 - rng.below(6)].filter(input => input != number)
    add_numbered_job(edit state, number, "user{number % 150}", inputs)
    state.answers.insert("{number}", Answer {
      checked: if rng.below(2) == 0 { ["n"] } else { [] },
      discarded: rng.below(5) == 0,
      note: none,
    })
  }

  entries = all_entries(state)
  for user in 0..150 {
    (owner, ids) = ("user{user}", [0, 150, 300].map(first => "{first + user}"))
    triage = Triage(state, "n", owner, ids)
    expected = Entry {
      owner,
      direct_jobs: ids.count(id => triage.found.status(id) is :direct),
      downstream_jobs: ids.count(id => triage.found.status(id) is :downstream),
      open_jobs: ids.count(id => triage.is_open(id)),
    }

    expect entries.filter(entry => entry.owner == owner)
      == [expected].filter(entry => entry.direct_jobs + entry.downstream_jobs > 0)
  }
}

// The owners take turns along one chain, and each has checked the notice on their last job.
test "owners who have checked a notice don't each take a search of their own" {
  var state = with_notice(1)
  (jobs, owners) = (60_000, 6_000)
  for number in 0..jobs {
    add_numbered_job(edit state, number, "user{number % owners}", [number - 1])
  }

  for number in jobs - owners..jobs { state.answers.insert("{number}", check_of("n")) }

  entries = tasks.isolated(limits: tasks.Limits { cpu: :total(3s), memory: 64 << 20 }, () => {
    all_entries(state)
  })

  expect entries.size == owners and entries.all(entry => entry.open_jobs == 9)
}

type Inputs = the_latest | the_earliest | in_cycles

// 2,000 jobs have 500 inputs each, and get 16 bytes for each input.
test "a report takes a few bytes for each input, wherever the inputs lead" {
  set_time_limit(120s)
  var state = with_notice(1)
  shape = each(Inputs.all)
  for number in 0..2_000 {
    inputs = List.filled_by(500, n => match shape {
      :the_latest => number - 1 - n
      :the_earliest => n
      :in_cycles => (number + 1 + 3 * n) % 2_000
    })

    add_numbered_job(edit state, number, "ann", inputs.filter(input => input != number))
  }

  state.answers.insert("1999", check_of("n"))
  tasks.isolated(limits: tasks.Limits { memory: 16_000_000 }, () => {
    ids = state.jobs.all().keys()
    expect all_entries(state)
      == [Entry { owner: "ann", direct_jobs: 1, downstream_jobs: 1_999, open_jobs: 1_999 }]
    triage = Triage(state, none, "ann", ids)
    expect not triage.select(state, :first).has(triage.found.number("1000"))
    expect Upstream(triage.found, ["1000"]).notices("1000") == ["n"]
  })
}

fn long_id(number: Int) -> Text { "{10_000_000 + number}.pbs-server01" }

type Reach = one_job | every_job_directly | every_job_downstream

// The ids are as long as PBS's. At 200 bytes a job, a report has room for five million.
test "a notice's owners take little more memory than one copy of the jobs' ids" {
  set_time_limit(120s)
  (jobs, reach) = (60_000, each(Reach.all))
  var state = with_notice(if reach is :every_job_directly { jobs } else { 1 })
  for number in 0..jobs {
    has_input = number > 1 or (number == 1 and reach is not :one_job)
    inputs: List<Text> = if has_input { [long_id(number - 1)] } else { [] }
    run = block([0], number, number + 1)
    state.jobs.insert(long_id(number), job_on(run, inputs, "user{number % 500}"))
  }

  state.answers.insert(long_id(0), check_of("n"))
  entries =
    tasks.isolated(limits: tasks.Limits { memory: 200 * jobs }, () => { all_entries(state) })

  expect entries.sum(entry => entry.direct_jobs + entry.downstream_jobs)
    == if reach is :one_job { 1 } else { jobs }
}
