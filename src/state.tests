// These tests break each rule in `State.rules` on purpose. The routes never do, so nothing else
// would notice if a rule were weakened.
import server/members
import ./fixtures { block, job_on, notice_on }
import ./roles { Role }

fn sample_notice(withdrawn_at: Moment? = none) -> Notice {
  Notice { ..notice_on(block([0]), withdrawn_at), list: "cn1" }
}

fn sample_job(owner: Str) -> Job { job_on(block([0]), owner: owner) }

fn sample_answer() -> Answer { Answer { checked: [], discarded: true, note: none } }

fn sample_state() -> State {
  var state = State {}
  state.projects.insert("climate", Project { leaders: ["ann"] })
  state.machines.insert("cn1", 0)
  state.notices.insert("standing", sample_notice())
  state.notices.insert("withdrawn", sample_notice(Moment.epoch()))
  state.jobs.insert("1", sample_job("ann"))
  state.jobs.insert("answered", sample_job("ann"))
  state.answers.insert("answered", sample_answer())
  state
}

// Returns the roles that the rules let make this edit.
fn allowed_roles(make_edit: fn(edit State)) -> List<Role> { allowed_roles_of("someone", make_edit) }

fn allowed_roles_of(name: Str, make_edit: fn(edit State)) -> List<Role> {
  before = sample_state()
  var after = copy before, allowed = List<Role>()
  make_edit(edit after)
  for role in Role.all {
    var tx = saved_state.fake_tx("someone", Moment.epoch(), role.rank)
    member = members.add_account(edit tx, name, members.no_password(), database)
    saved_state.act_as(edit tx, member.id)
    saved_state.run_rules(before, after, edit tx)
    if tx.broken_rule is none { allowed.push(role) }
  }

  allowed
}

const operators: List<Role> = [:operator, :admin]

test "only an operator names a project's leaders" {
  expect allowed_roles(state => state.projects.put("climate", Project { leaders: [] })) == operators
  expect allowed_roles(state => state.projects.remove("climate")) == operators
}

test "only an operator changes a rack" {
  expect allowed_roles(state => state.racks.put("r1", Rack { list: "cn1" })) == operators
}

test "a machine keeps its number" {
  expect allowed_roles(state => state.machines.put("cn1", 1)).is_empty()
  expect allowed_roles(state => state.machines.remove("cn1")).is_empty()
}

test "only an operator posts or withdraws a notice" {
  expect allowed_roles(state => state.notices.insert("new", sample_notice())) == operators
  expect allowed_roles(state => state.notices.put("standing", sample_notice(Moment.epoch())))
    == operators
}

test "a notice can only be withdrawn, and that's final" {
  reworded = Notice { ..sample_notice(), summary: "All is well" }
  expect allowed_roles(state => state.notices.put("standing", reworded)).is_empty()
  expect allowed_roles(state => state.notices.remove("standing")).is_empty()
  expect allowed_roles(state => state.notices.put("withdrawn", sample_notice())).is_empty()
}

test "only the scheduler writes a job, and none is removed" {
  uploaders: List<Role> = [:scheduler, :admin]
  expect allowed_roles(state => state.jobs.put(each("1", "2"), sample_job("bo"))) == uploaders
  expect allowed_roles(state => state.jobs.remove("1")).is_empty()
}

test "only its owner answers a job" {
  expect allowed_roles_of("Ann", state => state.answers.put("1", sample_answer())) == Role.all
  expect allowed_roles_of("Ann", state => state.answers.remove("answered")) == Role.all
  expect allowed_roles_of("Ann", state => state.answers.put("nope", sample_answer())).is_empty()
  expect allowed_roles(state => state.answers.put("1", sample_answer())).is_empty()
  expect allowed_roles(state => state.answers.remove("answered")).is_empty()
}

test "a job whose record changes loses its answer" {
  expect allowed_roles(state => state.jobs.put("answered", sample_job("bo"))).is_empty()
  expect allowed_roles(state => {
    state.jobs.put("answered", sample_job("bo"))
    state.answers.remove("answered")
  }) == [:scheduler, :admin]
}
