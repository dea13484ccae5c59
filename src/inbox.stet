// The route that lists a researcher's affected jobs, a page at a time.
import json { Json }
import server/http { Request }
import server/store
import server/verbs { Verbs }
import ./access { Viewer }
import ./assessment { Assessment, true_status }
import ./state { database, Job, State }
import ./triage { Selection, Show, Triage, is_shown }
import ./upstream { Upstream }
import ./verdicts { AnsweredVerdict, Verdict, verdict, with_answers }
import ./wire { Paging, Question, Scope }

pub fn add_routes(edit router: http.Router<Text>) { router.read("GET /inbox", inbox) }

// The counts cover every page.
data Inbox is Json {
  direct_jobs: Int,
  downstream_jobs: Int,
  open_jobs: Int,
  jobs: List<AnsweredVerdict>,
  next: Text?,
}

data Filter is http.Query { show: Show = :all }

fn inbox(viewer: Viewer, request: Request, scope: Scope, filter: Filter, paging: Paging) -> Inbox {
  question = scope.question()
  database.read(request, state => inbox_of(state, viewer, question, filter.show, paging))
}

// That the pages together have every listed job, and the counts, are only tested.
fn inbox_of(state: State, viewer: Viewer, question: Question, show: Show, paging: Paging) -> Inbox {
  claim fails == (question.notice is some(id) and state.notices.row(id) is none)
  claim if succeeds {
    every shown in result.jobs {
      is_listed(state, viewer, question, show, shown.verdict.value.id)
    }
  }

  (owner, from, to) = (viewer.name, question.from, question.to)
  ids = state.jobs.all_by(it => it.owner).from((owner, from)).before((owner, to)).keys()
  triage = Triage(state, question.notice, owner, ids)
  (found, selected) = (triage.found, triage.select(state, show))
  page = page_of(state, viewer, question, found, selected, paging)

  // Large verdicts end a page early. Answers are added afterward, so that they can't move its end.
  Inbox {
    direct_jobs: found.direct_jobs(),
    downstream_jobs: found.downstream_jobs(),
    open_jobs: ids.count(id => triage.is_open(id)),
    jobs: with_answers(state, triage, page.items),
    next: page.next,
  }
}

fn page_of(
  state: State,
  viewer: Viewer,
  question: Question,
  found: Assessment,
  selected: Selection,
  paging: Paging,
) -> store.Page<Verdict> {
  proved require found.is_of(state, question.notice),
    selected.is_of(state, question.notice, viewer.name, found.ids)
  claim every shown in result.items { is_listed(state, viewer, question, selected.show, shown.id) }

  (owner, from, to) = (viewer.name, question.from, question.to)
  upstream = Upstream(found, ids_ahead(state, viewer, question, found, selected, paging))
  newest_first =
    state.jobs.all_by(it => it.owner).from((owner, from)).before((owner, to)).reversed()
  prove every id: Text {
    if newest_first.plan.rows.get(id) is some(job) { state.jobs.row(id) == some(job) }
  }

  newest_first.page(paging.cursor, paging.limit, (id, job) => {
    listing(state, viewer, question, found, selected, upstream, id, job)
  })
}

// A page's jobs are found before their verdicts, so that they can share their searches. A full page
// looks at one more job, to see if it's the last.
fn ids_ahead(
  state: State,
  viewer: Viewer,
  question: Question,
  found: Assessment,
  selected: Selection,
  paging: Paging,
) -> List<Text> {
  (owner, from, to) = (viewer.name, question.from, question.to)
  newest_first =
    state.jobs.all_by(it => it.owner).from((owner, from)).before((owner, to)).reversed()
  page = newest_first.page<Text>(paging.cursor, paging.limit + 1, (id, job) => {
    if should_list(viewer, question, found, selected, id, job) { id } else { none }
  })

  page.items
}

// The job is the viewer's own, started in the period that's asked about, is affected, and isn't
// hidden by `show`.
spec fn is_listed(state: State, viewer: Viewer, question: Question, show: Show, id: Str) -> Bool {
  opaque

  state.jobs.contents().get(id) is some(job)
    and job.owner == viewer.name
    and question.from <= job.run.time.start < question.to
    and true_status(state, question.notice, id) is not :clear
    and is_shown(state, question.notice, show, id)
}

fn listing(
  state: State,
  viewer: Viewer,
  question: Question,
  found: Assessment,
  selected: Selection,
  upstream: Upstream,
  id: Str,
  job: Job,
) -> Verdict? {
  spec is_stored = found.is_of(state, question.notice) and state.jobs.row(id) == some(job)
  claim if is_stored and selected.is_of(state, question.notice, viewer.name, found.ids) {
    (result is not none) == is_listed(state, viewer, question, selected.show, id)
  }

  claim if result is some(shown) { shown.id == id }
  claim if is_stored and upstream.is_of(state, question.notice) and result is some(shown) {
    shown.is_true(state, question.notice)
  }

  if not should_list(viewer, question, found, selected, id, job) { return none }
  verdict(state, found, upstream, id, job)
}

// This decides what an inbox lists. The index only saves it from being asked about every job.
fn should_list(
  viewer: Viewer,
  question: Question,
  found: Assessment,
  selected: Selection,
  id: Str,
  job: Job,
) -> Bool {
  job.owner == viewer.name
    and question.from <= job.run.time.start < question.to
    and found.status(id) is not :clear
    and selected.has(found.number(id))
}
