// The routes for projects.
import error
import json { Json }
import server/http { Request, Response }
import server/verbs { Verbs }
import ./access { Operator, Viewer }
import ./affected { is_discarded, is_faulty, time_where }
import ./assessment { Assessment, Faults, Status, true_status }
import ./blocks { Block, Second, max_machines }
import ./exposure { Totals }
import ./machine_time { area, is_covered }
import ./names { Name }
import ./state { database, Project, State }
import ./wire { PageWanted, Question, Scope }

part proofs/projects

pub fn add_routes(edit router: http.Router<Text>) {
  router.read("GET /projects", list)
  router.read("GET /projects/:project/totals", show_totals)
  router.write("PUT /projects/:project", set_leaders)
}

data Leaders is Json { leaders: List<Name> }

// Only the reply to a PUT has `no_jobs`.
data ProjectView is Json { name: Text, leaders: List<Text>, no_jobs: Bool? = none }

fn set_leaders(operator: Operator, request: Request, project: Name, wanted: Leaders) -> Response {
  var leaders = wanted.leaders.map(leader => names.user_key(leader)).sorted()
  leaders.dedup()
  database.write(request, operator.caller, (state, _) => {
    state.projects.put(project, Project { leaders })
    http.json_of(200, ProjectView { name: project, leaders, no_jobs: no_jobs(state, project) })
  })
}

spec fn has_jobs(state: State, project: Str) -> Bool {
  any id: Text {
    state.jobs.contents().get(id) is some(job) and job.project == project
  }
}

// A typo can't be told from a new project, so a reply warns of both. It never says false.
fn no_jobs(state: State, project: Str) -> Bool? {
  claim if has_jobs(state, project) { result is none } else { result == some(true) }

  first = state.jobs.all_by(it => it.project).under(project).limit(1).keys()
  if first.is_empty() { true } else { none }
}

data ProjectPage is Json { projects: List<ProjectView>, next: Text? }

fn list(viewer: Viewer, request: Request, wanted: PageWanted) -> ProjectPage {
  database.read(request, state => {
    page = state.projects.all().page(wanted.cursor, wanted.limit, (name, project) => {
      if not access.may_see_totals(viewer, project) { return none }
      ProjectView { name, leaders: project.leaders }
    })

    ProjectPage { projects: page.items, next: page.next }
  })
}

data TotalsView is Json {
  project: Text,
  direct_jobs: Int,
  downstream_jobs: Int,
  machine_seconds: Totals,
  no_jobs: Bool?,
}

fn show_totals(viewer: Viewer, request: Request, project: Name, scope: Scope) -> TotalsView {
  question = scope.question()
  database.read(request, state => totals_for(state, viewer, project, question))
}

fn totals_for(state: State, viewer: Viewer, project: Str, question: Question) -> TotalsView {
  spec stored_row = state.projects.row(project)
  spec is_allowed = viewer.role is :operator | :admin
    or (stored_row is some(known) and known.leaders.has(viewer.name))

  // An outsider's refusal is the same whatever is stored.
  claim if not is_allowed { fails refusal and identical(refusal, error.not_found()) }
  claim if is_allowed and stored_row is not none {
    fails == (question.notice is some(id) and state.notices.row(id) is none)
  }

  claim if succeeds {
    are_true_totals(result.machine_seconds, state, project, question)
  }

  claim if succeeds {
    if has_jobs(state, project) { result.no_jobs is none } else { result.no_jobs == some(true) }
  }

  // A misspelled name gets 404, since totals of zero would look like good news.
  stored = state.projects.get(project)
  exists = stored is not none or no_jobs(state, project) is none
  if not (exists and access.may_see_totals(viewer, stored)) { fail error.not_found() }

  add_up(state, project, question)
}

// The job `id` is the project's, and started in the period that's asked about.
spec fn is_asked(state: State, project: Str, question: Question, id: Str) -> Bool {
  state.jobs.contents().get(id) is some(job)
    and job.project == project
    and question.from <= job.run.time.start < question.to
}

// One of those jobs has this status, and was running on the machine in that second.
spec fn is_used(
  state: State,
  project: Str,
  question: Question,
  status: Status,
  machine: Int,
  second: Int,
) -> Bool {
  any id: Text {
    is_asked(state, project, question, id)
      and true_status(state, question.notice, id) == status
      and state.jobs.contents().get(id) is some(job)
      and job.run.covers(machine, second)
  }
}

// One of those jobs is affected and discarded, and was running on the machine in that second.
spec fn is_lost(state: State, project: Str, question: Question, machine: Int, second: Int) -> Bool {
  any id: Text {
    is_asked(state, project, question, id)
      and true_status(state, question.notice, id) is not :clear
      and is_discarded(state, id)
      and state.jobs.contents().get(id) is some(job)
      and job.run.covers(machine, second)
  }
}

spec fn are_true_totals(time: Totals, state: State, project: Str, question: Question) -> Bool {
  opaque

  exposed = time_where((machine, second) => {
    is_used(state, project, question, :direct, machine, second)
      and is_faulty(state, question.notice, machine, second)
  })

  direct =
    time_where((machine, second) => is_used(state, project, question, :direct, machine, second))
  total = time_where((machine, second) => {
    is_used(state, project, question, :direct, machine, second)
      or is_used(state, project, question, :downstream, machine, second)
  })

  time.exposed == exposed
    and time.direct == direct
    and time.downstream == total - direct
    and time.total == total
    and time.discarded
      == time_where((machine, second) => is_lost(state, project, question, machine, second))
}

fn add_up(state: State, project: Str, question: Question) -> TotalsView {
  claim fails == (question.notice is some(id) and state.notices.row(id) is none)
  claim if succeeds {
    are_true_totals(result.machine_seconds, state, project, question)
  }

  claim if succeeds {
    result.machine_seconds.discarded <= result.machine_seconds.total
  }

  claim if succeeds {
    if has_jobs(state, project) { result.no_jobs is none } else { result.no_jobs == some(true) }
  }

  ids = jobs_started(state, project, question.from, question.to)
  prove every id in ids { is_asked(state, project, question, id) }

  found = assessment.assess(state, question.notice, ids)
  direct = runs_with(state, found, ids, :direct)
  downstream = runs_with(state, found, ids, :downstream)
  discarded = discarded_runs(state, found, ids)
  machine_seconds = exposure.totals(direct, downstream, discarded, found.faults.blocks)
  proof lost_was_used(state, project, question, direct, downstream, discarded)
  proof totals_are_true(
    machine_seconds, state, project, question, direct, downstream, discarded, found.faults,
  )
  TotalsView {
    project,
    direct_jobs: direct.size,
    downstream_jobs: downstream.size,
    machine_seconds,
    no_jobs: no_jobs(state, project),
  }
}

fn jobs_started(state: State, project: Str, from: Second, to: Second) -> List<Text> {
  claim every id in result { state.jobs.row(id) is some(job) and job.project == project }
  claim every id in result {
    if state.jobs.row(id) is some(job) and job.project == project { from <= job.run.time.start }
  }

  claim every id in result {
    if state.jobs.row(id) is some(job) and job.project == project { job.run.time.start < to }
  }

  claim every id: Text {
    if state.jobs.row(id) is some(job)
        and job.project == project
        and from <= job.run.time.start < to {
      result.has(id)
    }
  }

  state.jobs.all_by(it => it.project).from((project, from)).before((project, to)).keys()
}

fn runs_with(state: State, found: Assessment, ids: [Text], status: Status) -> List<Block> {
  claim every project: Text, question: Question {
    if found.is_of(state, question.notice) and are_asked(ids, state, project, question) {
      are_runs(result, state, project, question, status)
    }
  }

  runs(state, ids.filter(id => found.status(id) == status))
}

fn discarded_runs(state: State, found: Assessment, ids: [Text]) -> List<Block> {
  claim every project: Text, question: Question {
    if found.is_of(state, question.notice) and are_asked(ids, state, project, question) {
      are_lost_runs(result, state, project, question)
    }
  }

  discarded = ids.filter(id => state.answers.read(id, answer => answer.discarded) else false)
  prove every id: Text {
    discarded.has(id) == (ids.has(id) and is_discarded(state, id))
  }

  runs(state, discarded.filter(id => found.status(id) is not :clear))
}

fn runs(state: State, ids: [Text]) -> List<Block> {
  claim every machine: Int, second: Int {
    is_covered(result, machine, second) == any id in ids {
      state.jobs.contents().get(id) is some(job) and job.run.covers(machine, second)
    }
  }

  ids.map(id => (state.jobs.get(id) else panic("the index only has stored jobs")).run)
}
