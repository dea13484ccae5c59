// The values that the modules' tests build their cases from.
import tasks
import ./blocks { Block, Machine, Second, Span }
import ./state { Answer, Job, Notice, State }

// A request may use 1 GiB. Tests of its memory scale that down, and their data with it.
pub const little_memory = tasks.Limits { memory: 2 << 20 }

pub fn block(machines: [Machine], start: Int = 0, end: Int = 100) -> Block {
  Block {
    machines: blocks.ranges_of(machines),
    time: Span { start: Second(start), end: Second(end) },
  }
}

// No report reads a notice's list, so it's left empty.
pub fn notice_on(take fault: Block, withdrawn_at: Moment? = none) -> Notice {
  Notice { summary: "Bad memory", fault, list: "", posted_at: Moment.epoch(), withdrawn_at }
}

pub fn job_on(take run: Block, take inputs: List<Text> = [], owner: Str = "ann") -> Job {
  Job { owner, project: "climate", run, inputs }
}

pub fn check_of(notice: Text) -> Answer {
  Answer { checked: [notice], discarded: false, note: none }
}

// These all have the same time, so a job meets each notice that's on its machine.
pub fn add_job(edit state: State, id: Str, machine: Machine, take inputs: List<Text> = []) {
  state.jobs.insert(id, job_on(block([machine]), inputs))
}

pub fn add_notice(edit state: State, id: Str, machine: Machine, withdrawn_at: Moment? = none) {
  state.notices.insert(id, notice_on(block([machine]), withdrawn_at))
}

// Four jobs in a chain, of which the middle two each met a standing notice.
pub fn short_chain() -> State {
  var state = State {}
  add_notice(edit state, "memory", 1)
  add_notice(edit state, "network", 2)
  add_notice(edit state, "mistake", 0, Moment.epoch())
  add_job(edit state, "mesh", 0)
  add_job(edit state, "solve", 1, ["mesh"])
  add_job(edit state, "refine", 2, ["solve"])
  add_job(edit state, "plot", 0, ["refine", "unheard-of"])
  state
}
