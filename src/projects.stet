// The routes for projects.
import error
import json { Json }
import server/http { Request, Response }
import server/verbs { Verbs }
import ./access { Operator, Viewer }
import ./assessment
import ./blocks { Block }
import ./exposure { Totals }
import ./names { Name }
import ./state { database, Project, State }
import ./wire { PageWanted, Scope }

pub fn add_routes(edit router: http.Router<Text>) {
  router.read("GET /projects", list)
  router.read("GET /projects/:project/totals", show_totals)
  router.write("PUT /projects/:project", set_leaders)
}

data Leaders is Json { leaders: List<Name> }
data ProjectView is Json { name: Text, leaders: List<Text> }

fn set_leaders(operator: Operator, request: Request, project: Name, wanted: Leaders) -> Response {
  var leaders = wanted.leaders.map(leader => names.user_key(leader)).sorted()
  leaders.dedup()
  database.write(request, operator.caller, (state, _) => {
    state.projects.put(project, Project { leaders })
    http.json_of(200, ProjectView { name: project, leaders })
  })
}

data ProjectPage is Json { projects: List<ProjectView>, next: Text? }

fn list(viewer: Viewer, request: Request, wanted: PageWanted) -> ProjectPage {
  database.read(request, state => {
    page = state.projects.all().page(wanted.cursor, wanted.limit, (name, project) => {
      if not access.may_see_totals(viewer, project) { return none }
      ProjectView { name, leaders: project.leaders }
    })

    ProjectPage { projects: page.items, next: page.next }
  })
}

data TotalsView is Json {
  project: Text,
  direct_jobs: Int,
  downstream_jobs: Int,
  machine_seconds: Totals,
}

fn show_totals(viewer: Viewer, request: Request, project: Name, scope: Scope) -> TotalsView {
  (from, to) = scope.starts()
  database.read(request, state => {
    // A misspelled name gets 404, since totals of zero would look like good news.
    stored = state.projects.get(project)
    has_jobs = state.jobs.all_by(it => it.project).under(project).limit(1).count() > 0
    exists = stored is not none or has_jobs
    if not (exists and access.may_see_totals(viewer, stored)) { fail error.not_found() }

    ids = state.jobs.all_by(it => it.project).from((project, from)).before((project, to)).keys()
    found = assessment.assess(state, scope.notice, ids)
    direct = runs(state, ids.filter(id => found.status(id) is :direct))
    downstream = runs(state, ids.filter(id => found.status(id) is :downstream))
    TotalsView {
      project,
      direct_jobs: direct.size,
      downstream_jobs: downstream.size,
      machine_seconds: exposure.totals(direct, downstream, found.faults.blocks),
    }
  })
}

fn runs(state: State, ids: [Text]) -> List<Block> {
  ids.map(id => (state.jobs.get(id) else panic("the index only has stored jobs")).run)
}
