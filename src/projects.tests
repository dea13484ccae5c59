import random
import tasks
import ./blocks { Machine }
import ./fixtures { block, job_on, notice_on }

// A center in which each machine's number is at its place in `numbers`. Wide jobs fill it, one
// round after another, and each notice names `notice_width` neighboring machines for all that time.
fn center(numbers: [Machine], jobs: Int, notices: Int, notice_width: Int) -> State {
  var state = State {}
  for n in 0..jobs {
    (first, round) = (n * 256 % numbers.size, n * 256 / numbers.size)
    run = block(numbers[first..first + 256], round, round + 1)
    state.jobs.insert("{n}", job_on(run, ["{n - 1}"]))
  }

  for n in 0..notices {
    first = n * 50 % (numbers.size - notice_width)
    fault = block(numbers[first..first + notice_width], 0, jobs)
    state.notices.insert("{n}", notice_on(fault))
  }

  state
}

// Machines are numbered as they're first named, so a rack that comes first numbers them in order.
fn expect_same_totals(limits: tasks.Limits, build: fn([Machine]) -> State) {
  var numbers = List.filled_by(10_240, n => Machine(n)), rng = random.new(1)
  everything = Question { notice: none, from: 0, to: blocks.max_second }
  racks_first = add_up(build(numbers), "climate", everything)
  rng.shuffle(edit numbers)
  jobs_first = build(numbers)
  expect tasks.isolated(limits: limits, () => add_up(jobs_first, "climate", everything))
    == racks_first
}

test "totals take no memory for each job's machines, however those are numbered" {
  notice_width = each(1, 50, 10_000)
  expect_same_totals(
    tasks.Limits { memory: 4 << 20 },
    numbers => center(numbers, 2_000, 2, notice_width),
  )
}

test "a report doesn't compare each job's machines with each notice's, however they're numbered" {
  set_time_limit(120s)
  notice_width = each(1, 8, 50)
  expect_same_totals(
    tasks.Limits { cpu: :total(3s) },
    numbers => center(numbers, 2_000, 3_000, notice_width),
  )
}
