// The routes for projects.
import error
import json { Json }
import server/http { Request, Response }
import server/verbs { Verbs }
import ./access { Operator, Viewer }
import ./affected { is_discarded, is_faulty, time_where }
import ./assessment { Assessment, Faults, Status, true_status }
import ./blocks { Block, Second, max_machines }
import ./exposure { Ledger, Totals }
import ./machine_time { area, is_covered }
import ./names { Name }
import ./sorted_sets { sorted_set }
import ./state { database, Project, State }
import ./wire { Paging, Question, Scope }

part proofs/projects

pub fn add_routes(edit router: http.Router<Text>) {
  router.read("GET /projects", list)
  router.read("GET /projects/:project/totals", show_totals)
  router.write("PUT /projects/:project", set_leaders)
}

data Leaders is Json { leaders: List<Name> }

// Only the reply to a PUT has `no_jobs`.
data ProjectView is Json { name: Text, leaders: List<Text>, no_jobs: Bool? = none }

fn set_leaders(operator: Operator, request: Request, project: Name, given: Leaders) -> Response {
  leaders = sorted_set(given.leaders.map(leader => names.user_key(leader)))
  database.write(request, operator.caller, (state, _) => {
    state.projects.put(project, Project { leaders })
    http.json_of(200, ProjectView { name: project, leaders, no_jobs: no_jobs(state, project) })
  })
}

spec fn has_jobs(state: State, project: Str) -> Bool {
  any id: Text {
    state.jobs.contents().get(id) is some(job) and job.project == project
  }
}

fn finds_a_job(state: State, project: Str) -> Bool {
  claim result == has_jobs(state, project)

  not state.jobs.all_by(it => it.project).under(project).limit(1).keys().is_empty()
}

// A reply's `no_jobs` is true if no stored job has the project, and is otherwise left out.
spec fn is_right_no_jobs(field: Bool?, state: State, project: Str) -> Bool {
  if has_jobs(state, project) { field is none } else { field == some(true) }
}

// A typo can't be told from a new project, so a reply warns of both.
fn no_jobs(state: State, project: Str) -> Bool? {
  claim is_right_no_jobs(result, state, project)

  if finds_a_job(state, project) { none } else { true }
}

data ProjectPage is Json { projects: List<ProjectView>, next: Text? }

fn list(viewer: Viewer, request: Request, paging: Paging) -> ProjectPage {
  database.read(request, state => {
    page = state.projects.all().page(paging.cursor, paging.limit, (name, project) => {
      if not access.may_see_totals(viewer, project) { return none }
      ProjectView { name, leaders: project.leaders }
    })

    ProjectPage { projects: page.items, next: page.next }
  })
}

data TotalsView is Json {
  project: Text,
  direct_jobs: Int,
  downstream_jobs: Int,
  machine_seconds: Totals,
  no_jobs: Bool?,
}

fn show_totals(viewer: Viewer, request: Request, project: Name, scope: Scope) -> TotalsView {
  question = scope.question()
  database.read(request, state => totals_for(state, viewer, project, question))
}

fn totals_for(state: State, viewer: Viewer, project: Str, question: Question) -> TotalsView {
  spec stored_row = state.projects.row(project)
  spec is_allowed = viewer.role is :operator | :admin
    or (stored_row is some(known) and known.leaders.has(viewer.name))

  // An outsider's refusal is the same whatever is stored.
  claim if not is_allowed { fails refusal and identical(refusal, error.not_found()) }
  claim if is_allowed and stored_row is not none {
    fails == (question.notice is some(id) and state.notices.row(id) is none)
  }

  claim if succeeds {
    are_true_totals(result.machine_seconds, state, project, question)
  }

  claim if succeeds { is_right_no_jobs(result.no_jobs, state, project) }

  // A misspelled name gets 404, since totals of zero would look like good news.
  stored = state.projects.get(project)
  exists = stored is not none or finds_a_job(state, project)
  if not (exists and access.may_see_totals(viewer, stored)) { fail error.not_found() }

  add_up(state, project, question)
}

// The job `id` is the project's, and started in the period that's asked about.
spec fn is_asked(state: State, project: Str, question: Question, id: Str) -> Bool {
  state.jobs.contents().get(id) is some(job)
    and job.project == project
    and question.from <= job.run.time.start < question.to
}

// One of those jobs has this status, and was running on the machine in that second.
spec fn is_used(
  state: State,
  project: Str,
  question: Question,
  status: Status,
  machine: Int,
  second: Int,
) -> Bool {
  any id: Text {
    is_asked(state, project, question, id)
      and true_status(state, question.notice, id) == status
      and state.jobs.contents().get(id) is some(job)
      and job.run.covers(machine, second)
  }
}

// One of those jobs is affected and discarded, and was running on the machine in that second.
spec fn is_lost(state: State, project: Str, question: Question, machine: Int, second: Int) -> Bool {
  any id: Text {
    is_asked(state, project, question, id)
      and true_status(state, question.notice, id) is not :clear
      and is_discarded(state, id)
      and state.jobs.contents().get(id) is some(job)
      and job.run.covers(machine, second)
  }
}

spec fn are_true_totals(time: Totals, state: State, project: Str, question: Question) -> Bool {
  opaque

  exposed = time_where((machine, second) => {
    is_used(state, project, question, :direct, machine, second)
      and is_faulty(state, question.notice, machine, second)
  })

  direct =
    time_where((machine, second) => is_used(state, project, question, :direct, machine, second))
  total = time_where((machine, second) => {
    is_used(state, project, question, :direct, machine, second)
      or is_used(state, project, question, :downstream, machine, second)
  })

  time.exposed == exposed
    and time.direct == direct
    and time.downstream == total - direct
    and time.total == total
    and time.discarded
      == time_where((machine, second) => is_lost(state, project, question, machine, second))
}

fn add_up(state: State, project: Str, question: Question) -> TotalsView {
  claim fails == (question.notice is some(id) and state.notices.row(id) is none)
  claim if succeeds {
    are_true_totals(result.machine_seconds, state, project, question)
  }

  claim if succeeds {
    result.machine_seconds.discarded <= result.machine_seconds.total
  }

  claim if succeeds { is_right_no_jobs(result.no_jobs, state, project) }

  ids = jobs_started(state, project, question.from, question.to)
  found = assessment.assess(state, question.notice, Set.of(ids))
  ledger = ledger_of(state, found, ids)
  spec entered = ledger
  machine_seconds = ledger.totals()
  proof totals_are_true(machine_seconds, state, project, question, ids, entered)
  TotalsView {
    project,
    direct_jobs: found.direct_jobs(),
    downstream_jobs: found.downstream_jobs(),
    machine_seconds,
    no_jobs: no_jobs(state, project),
  }
}

// Returns the ids in order of the jobs' starts.
fn jobs_started(state: State, project: Str, from: Second, to: Second) -> List<Text> {
  claim every id in result { state.jobs.row(id) is some(job) and job.project == project }
  claim every id in result {
    if state.jobs.row(id) is some(job) and job.project == project { from <= job.run.time.start }
  }

  claim every id in result {
    if state.jobs.row(id) is some(job) and job.project == project { job.run.time.start < to }
  }

  claim every id: Text {
    if state.jobs.row(id) is some(job)
        and job.project == project
        and from <= job.run.time.start < to {
      result.has(id)
    }
  }

  state.jobs.all_by(it => it.project).from((project, from)).before((project, to)).keys()
}

fn ledger_of(state: State, found: Assessment, ids: [Text]) -> Ledger {
  claim every wanted: Text? {
    if found.is_of(state, wanted) {
      has_faults(result, state, wanted) and has_runs(result, state, wanted, ids)
    }
  }

  var ledger = Ledger(found.faults.blocks)
  prove every wanted: Text? {
    if found.is_of(state, wanted) { has_faults(ledger, state, wanted) }
  } by {
    assessment.faults_cover(found.faults, state, wanted)
  }

  for at, id in ids {
    invariant every wanted: Text? {
      if found.is_of(state, wanted) { has_runs(ledger, state, wanted, ids[..at]) }
    }

    spec before = ledger
    status = found.status(id)
    if status is not :clear {
      run = state.jobs.read(id, job => job.run) else panic("the index only has stored jobs")
      discarded = state.answers.read(id, answer => answer.discarded) else false
      ledger.add(run, status is :direct, discarded)
    }

    prove every wanted: Text? {
      if found.is_of(state, wanted) { has_runs(ledger, state, wanted, ids[..at + 1]) }
    } by {
      one_more_run(before, ledger, state, wanted, ids, at)
    }
  }

  ledger
}
