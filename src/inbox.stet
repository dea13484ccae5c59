// The route that lists a researcher's affected jobs, a page at a time.
import json { Json }
import server/http { Request }
import server/store
import server/verbs { Verbs }
import ./access { Viewer }
import ./assessment { Assessment, true_status }
import ./state { database, Job, State }
import ./triage { Selection, Show, Triage, is_shown }
import ./upstream { Upstream }
import ./verdicts { AnsweredVerdict, Verdict, verdict, with_answers }
import ./wire { Paging, Question, Scope }

pub fn add_routes(edit router: http.Router<Text>) { router.read("GET /inbox", inbox) }

// The counts cover every page.
data Inbox is Json {
  direct_jobs: Int,
  downstream_jobs: Int,
  open_jobs: Int,
  jobs: List<AnsweredVerdict>,
  next: Text?,
}

data Filter is http.Query { show: Show = :all }

fn inbox(viewer: Viewer, request: Request, scope: Scope, filter: Filter, paging: Paging) -> Inbox {
  question = scope.question()
  database.read(request, state => inbox_of(state, viewer, question, filter.show, paging))
}

// That the pages together have every listed job, and the counts, are only tested.
fn inbox_of(state: State, viewer: Viewer, question: Question, show: Show, paging: Paging) -> Inbox {
  claim fails == (question.notice is some(id) and state.notices.row(id) is none)
  claim if succeeds {
    every shown in result.jobs {
      is_listed(state, viewer.name, question, show, shown.verdict.value.id)
    }
  }

  ids = jobs_started(state, viewer.name, question).keys()
  triage = Triage(state, question.notice, viewer.name, ids)
  listing = Listing { question, selected: triage.select(state, show), triage }
  page = listing.page(state, paging)

  // Large verdicts end a page early. Answers are added afterward, so that they can't move its end.
  Inbox {
    direct_jobs: listing.triage.found.direct_jobs(),
    downstream_jobs: listing.triage.found.downstream_jobs(),
    open_jobs: ids.count(id => listing.triage.is_open(id)),
    jobs: with_answers(state, listing.triage, page.items),
    next: page.next,
  }
}

type JobsByStart = store.Iter<Text, Job, store.InMemory, store.ByIndex<(Text, Int)>>

// The owner's jobs that started in the period that's asked about, earliest first.
fn jobs_started(state: State, owner: Text, question: Question) -> JobsByStart {
  claim every id: Text {
    if result.plan.rows.get(id) is some(job) { state.jobs.row(id) == some(job) }
  }

  state.jobs.all_by(it => it.owner).from((owner, question.from)).before((owner, question.to))
}

// The job is the owner's own, started in the period that's asked about, is affected, and isn't
// hidden by `show`.
spec fn is_listed(state: State, owner: Str, question: Question, show: Show, id: Str) -> Bool {
  opaque

  state.jobs.contents().get(id) is some(job)
    and job.owner == owner
    and question.from <= job.run.time.start < question.to
    and true_status(state, question.notice, id) is not :clear
    and is_shown(state, question.notice, show, id)
}

// The jobs that one owner's inbox lists, on all of its pages.
type Listing { question: Question, selected: Selection, triage: Triage }

// This is a listing of these stored rows.
spec fn Listing.is_of(self, state: State) -> Bool {
  @triage.found.is_of(state, @question.notice)
    and @selected.is_of(state, @question.notice, @triage.owner, @triage.found.ids)
}

// This decides what an inbox lists. The index only saves it from being asked about every job.
fn Listing.has(self, id: Str, job: Job) -> Bool {
  job.owner == @triage.owner
    and @question.from <= job.run.time.start < @question.to
    and @triage.found.status(id) is not :clear
    and @selected.has(@triage.found.number(id))
}

// The page is walked twice: first for its jobs' ids, so that they can share their searches, and
// then for their verdicts. A verdict panics if its job wasn't searched for, so the two walks have
// to meet the same jobs. Keep the order in `walk`, and the choice of jobs in `has`.
fn Listing.page(self, state: State, paging: Paging) -> store.Page<Verdict> {
  proved require @is_of(state)
  claim every shown in result.items {
    is_listed(state, @triage.owner, @question, @selected.show, shown.id)
  }

  // A full page makes one more verdict than it shows, to see whether it's the last.
  ahead = @walk<Text>(state, paging.cursor, paging.limit + 1, (id, job) => {
    if @has(id, job) { id } else { none }
  })

  upstream = Upstream(@triage.found, ahead.items)
  @walk(state, paging.cursor, paging.limit, (id, job) => @verdict_on(state, upstream, id, job))
}

// Goes through the owner's jobs after the cursor, latest start first.
fn Listing.walk<Item: Owned>(
  self,
  state: State,
  cursor: Str,
  limit: Int,
  to_item: fn(Text, Job) -> Item?,
) -> store.Page<Item> {
  jobs_started(state, @triage.owner, @question).reversed().page(cursor, limit, to_item)
}

// Returns none if the job isn't listed.
fn Listing.verdict_on(self, state: State, upstream: Upstream, id: Str, job: Job) -> Verdict? {
  spec is_stored = @is_of(state) and state.jobs.row(id) == some(job)
  claim if is_stored {
    (result is not none) == is_listed(state, @triage.owner, @question, @selected.show, id)
  }

  claim if result is some(shown) { shown.id == id }
  claim if is_stored and upstream.is_of(state, @question.notice) and result is some(shown) {
    shown.is_true(state, @question.notice)
  }

  if not @has(id, job) { return none }
  verdict(state, @triage.found, upstream, id, job)
}
