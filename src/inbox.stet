// The routes that tell a researcher which of their jobs are affected.
import error
import format
import json { Json }
import time { Timestamp }
import server/http { Request }
import server/verbs { Verbs }
import ./access { Viewer }
import ./assessment { Assessment, Status }
import ./blocks
import ./exposure
import ./machines
import ./state { database, Job, State }
import ./wire { PageWanted, Question, Scope }

pub fn add_routes(edit router: http.Router<Text>) {
  router.read("GET /inbox", inbox)
  router.read("GET /jobs/:id", show_job)
}

// The machines and the time that a job shared with one notice.
data Exposure is Json { notice: Text, machines: Text, start: Timestamp, end: Timestamp }

data Verdict is Json {
  id: Text,
  project: Text,
  start: Timestamp,
  end: Timestamp,
  status: Status,
  exposed_machine_seconds: Int,
  exposures: List<Exposure>,
  affected_inputs: List<Text>,
  upstream_notices: List<Text>,
  missing_inputs: List<Text>,
}

fn verdict(state: State, found: Assessment, id: Str, job: Job) -> Verdict {
  Verdict {
    id,
    project: job.project,
    start: wire.timestamp(job.run.time.start),
    end: wire.timestamp(job.run.time.end),
    status: found.status(id),
    exposed_machine_seconds: exposure.exposed_seconds([job.run], found.faults.blocks),
    exposures: exposures(state, found, job),
    affected_inputs: job.inputs.filter(input => found.status(input) is not :clear),
    upstream_notices: found.upstream_notices(id),
    missing_inputs: job.inputs.filter(input => not state.jobs.has(input)),
  }
}

fn exposures(state: State, found: Assessment, job: Job) -> List<Exposure> {
  var all = List<Exposure>()
  for at, fault in found.faults.blocks {
    both = blocks.overlap(job.run, fault) else continue
    all.push(Exposure {
      notice: found.faults.notices[at],
      machines: machines.list_of(state, both.machines),
      start: wire.timestamp(both.time.start),
      end: wire.timestamp(both.time.end),
    })
  }

  all
}

// The counts cover every page.
data Inbox is Json { direct_jobs: Int, downstream_jobs: Int, jobs: List<Verdict>, next: Text? }

fn inbox(viewer: Viewer, request: Request, scope: Scope, wanted: PageWanted) -> Inbox {
  Question { from, to, .. } = scope.question()
  owner = viewer.name
  database.read(request, state => {
    ids = state.jobs.all_by(it => it.owner).from((owner, from)).before((owner, to)).keys()
    found = assessment.assess(state, scope.notice, ids)
    newest_first =
      state.jobs.all_by(it => it.owner).from((owner, from)).before((owner, to)).reversed()
    page = newest_first.page(wanted.cursor, wanted.limit, (id, job) => {
      if found.status(id) is :clear { return none }
      verdict(state, found, id, job)
    })

    Inbox {
      direct_jobs: ids.count(id => found.status(id) is :direct),
      downstream_jobs: ids.count(id => found.status(id) is :downstream),
      jobs: page.items,
      next: page.next,
    }
  })
}

data JobView is Json {
  verdict: format.Flat<Verdict>,
  owner: Text,
  machines: Text,
  inputs: List<Text>,
}

// Someone else's job gets 404, as if it didn't exist.
fn show_job(viewer: Viewer, request: Request, id: Str) -> JobView {
  database.read(request, state => {
    job = error.found(access.visible_job(state, viewer, id))
    found = assessment.assess(state, none, [id])
    JobView {
      verdict: format.Flat { value: verdict(state, found, id, job) },
      owner: job.owner,
      machines: machines.list_of(state, job.run.machines),
      inputs: job.inputs,
    }
  })
}
