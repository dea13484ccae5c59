// The route that shows one job's record and its verdict.
import error
import format
import json { Json }
import server/http { Request }
import server/verbs { Verbs }
import ./access { Viewer }
import ./machines
import ./state { database, State }
import ./triage { Triage }
import ./upstream { Upstream }
import ./verdicts { AnsweredVerdict, verdict, with_answer }

pub fn add_routes(edit router: http.Router<Text>) { router.read("GET /jobs/:id", show_job) }

data JobView is Json {
  verdict: format.Flat<AnsweredVerdict>,
  owner: Text,
  machines: Text,
  inputs: List<Text>,
}

fn show_job(viewer: Viewer, request: Request, id: Str) -> JobView {
  database.read(request, state => job_for(state, viewer, id))
}

fn job_for(state: State, viewer: Viewer, id: Str) -> JobView {
  spec may_see = state.jobs.row(id) is some(stored)
    and (stored.owner == viewer.name or viewer.role is not :researcher)

  // Someone else's job gets the very same refusal as one that doesn't exist.
  claim if not may_see { fails refusal and identical(refusal, error.not_found()) }
  claim if may_see { succeeds and result.verdict.value.is_true(state, none, id) }

  job = error.found(access.visible_job(state, viewer, id))
  triage = Triage(state, none, job.owner, [id])
  upstream = Upstream(triage.found, [id])
  JobView {
    verdict: format.Flat {
      value: with_answer(state, triage, verdict(state, triage.found, upstream, id, job)),
    },
    owner: job.owner,
    machines: machines.list_of(state, job.run.machines),
    inputs: job.inputs,
  }
}
