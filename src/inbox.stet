// The routes that tell a researcher which of their jobs are affected.
import error
import format
import json { Json }
import time { Timestamp }
import server/http { Request }
import server/store
import server/verbs { Verbs }
import ./access { Viewer }
import ./affected { are_upstream, is_faulty, is_owned_by, met, reaches, time_where }
import ./assessment { Assessment, Status, true_status }
import ./blocks { Block, share_a_moment_on_a_machine }
import ./exposure
import ./machine_time { is_covered }
import ./machines
import ./notation { machines_in }
import ./state { Answer, database, Job, State }
import ./triage { Selection, Show, Triage, are_open, is_shown }
import ./upstream { Upstream }
import ./validity { are_known, has_machine, is_valid }
import ./wire { PageWanted, Question, Scope }

pub fn add_routes(edit router: http.Router<Text>) {
  router.read("GET /inbox", inbox)
  router.read("GET /jobs/:id", show_job)
}

// The machines and the time that a job shared with one notice.
data Exposure is Json { notice: Text, machines: Text, start: Timestamp, end: Timestamp }

data Verdict is Json {
  id: Text,
  project: Text,
  start: Timestamp,
  end: Timestamp,
  status: Status,
  exposed_machine_seconds: Int,
  exposures: List<Exposure>,
  affected_inputs: List<Text>,
  upstream_notices: List<Text>,
  missing_inputs: List<Text>,
}

// The verdict is on a stored job, and says what the stored jobs and notices imply.
spec fn Verdict.is_true(self, state: State, wanted: Text?) -> Bool {
  opaque

  job = state.jobs.contents().get(@id) else return false
  exposed = time_where(
    (machine, second) => job.run.covers(machine, second)
      and is_faulty(state, wanted, machine, second)
  )
  @project == job.project
    and wire.is_at(@start, job.run.time.start)
    and wire.is_at(@end, job.run.time.end)
    and @status == true_status(state, wanted, @id)
    and @exposed_machine_seconds == exposed
    and are_exposures(@exposures, state, wanted, @id)
    and (every shown in @exposures {
      affected.counted_fault(state, wanted, shown.notice) is some(fault)
        and names_shared(state, shown.machines, job.run, fault)
        and shown.is_time_shared(job.run, fault)
    })
    and @affected_inputs
      == job.inputs.filter(input => true_status(state, wanted, input) is not :clear)
    and are_upstream(@upstream_notices, state, wanted, @id)
    and @missing_inputs == job.inputs.filter(input => state.jobs.contents().get(input) is none)
}

spec fn are_exposures(all: [Exposure], state: State, wanted: Text?, id: Str) -> Bool {
  every notice: Text {
    met(state, wanted, id, notice) == any shown in all { shown.notice == notice }
  }
}

spec fn Exposure.is_time_shared(self, run: Block, fault: Block) -> Bool {
  opaque

  wire.is_at(@start, max(run.time.start, fault.time.start))
    and wire.is_at(@end, min(run.time.end, fault.time.end))
}

// The list names just the machines that are in both blocks.
spec fn names_shared(state: State, list: Str, run: Block, fault: Block) -> Bool {
  opaque

  if is_valid(state) and are_known(state.machines, run.machines) {
    every name: Text {
      machines_in(list).has(name)
        == (has_machine(state.machines, run.machines, name)
          and has_machine(state.machines, fault.machines, name))
    }
  } else {
    true
  }
}

fn verdict(state: State, found: Assessment, sources: Upstream, id: Str, job: Job) -> Verdict {
  claim result.id == id
  claim every wanted: Text? {
    if found.is_of(state, wanted)
        and sources.is_of(state, wanted)
        and state.jobs.row(id) == some(job) {
      result.is_true(state, wanted)
    }
  }

  exposed = exposure.exposed_seconds_of(job.run, found.faults.blocks)
  prove every wanted: Text? {
    if found.is_of(state, wanted) {
      exposed == time_where(
        (machine, second) => job.run.covers(machine, second)
          and is_faulty(state, wanted, machine, second)
      )
    }
  } by {
    assessment.faults_cover(found.faults, state, wanted)
    affected.same_time(
      (machine, second) => is_covered([job.run], machine, second)
        and is_covered(found.faults.blocks, machine, second),
      (machine, second) => job.run.covers(machine, second)
        and is_faulty(state, wanted, machine, second),
    )
  }

  affected_inputs = job.inputs.filter(input => found.status(input) is not :clear)
  prove every wanted: Text? {
    if found.is_of(state, wanted) {
      affected_inputs == job.inputs.filter(input => true_status(state, wanted, input) is not :clear)
    }
  }

  Verdict {
    id,
    project: job.project,
    start: wire.timestamp(job.run.time.start),
    end: wire.timestamp(job.run.time.end),
    status: found.status(id),
    exposed_machine_seconds: exposed,
    exposures: exposures(state, found, job),
    affected_inputs,
    upstream_notices: sources.notices(id),
    missing_inputs: job.inputs.filter(input => not state.jobs.has(input)),
  }
}

fn exposures(state: State, found: Assessment, job: Job) -> List<Exposure> {
  claim every shown in result {
    any at, fault in found.faults.blocks {
      found.faults.notices.get(at) == some(shown.notice)
        and names_shared(state, shown.machines, job.run, fault)
        and shown.is_time_shared(job.run, fault)
    }
  }

  claim every notice: Text {
    (any shown in result { shown.notice == notice }) == any at, fault in found.faults.blocks {
      found.faults.notices.get(at) == some(notice) and share_a_moment_on_a_machine(job.run, fault)
    }
  }

  var all = List<Exposure>()
  for at, fault in found.faults.blocks {
    if exposure_to(state, job.run, found.faults.notices[at], fault) is some(shown) {
      all.push(shown)
    }
  }

  all
}

fn exposure_to(state: State, run: Block, notice: Str, fault: Block) -> Exposure? {
  claim (result is not none) == share_a_moment_on_a_machine(run, fault)
  claim if result is some(shown) { shown.notice == notice }
  claim if result is some(shown) { names_shared(state, shown.machines, run, fault) }
  claim if result is some(shown) { shown.is_time_shared(run, fault) }

  both = try blocks.overlap(run, fault)
  Exposure {
    notice,
    machines: machines.list_of(state, both.machines),
    start: wire.timestamp(both.time.start),
    end: wire.timestamp(both.time.end),
  }
}

// A verdict, with what the job's owner has answered, and what that leaves open.
data AnsweredVerdict is Json {
  verdict: format.Flat<Verdict>,
  open_notices: List<Text>,
  answer: Answer?,
}

spec fn AnsweredVerdict.is_true(self, state: State, wanted: Text?, id: Str) -> Bool {
  @verdict.value.id == id
    and @verdict.value.is_true(state, wanted)
    and are_open(@open_notices, state, wanted, id)
    and @answer == state.answers.contents().get(id)
}

fn with_answer(state: State, answered: Triage, shown: Verdict) -> AnsweredVerdict {
  claim result.verdict.value.id == shown.id
  claim every wanted: Text? {
    if answered.is_of(state, wanted)
        and is_owned_by(state, answered.owner, shown.id)
        and shown.is_true(state, wanted) {
      result.is_true(state, wanted, shown.id)
    }
  }

  reaching = shown.exposures.map(shared => shared.notice) + shown.upstream_notices
  prove every wanted: Text?, notice: Text {
    if shown.is_true(state, wanted) {
      reaching.has(notice) == reaches(state, wanted, shown.id, notice)
    }
  }

  AnsweredVerdict {
    verdict: format.Flat { value: shown },
    open_notices: answered.open_notices(shown.id, reaching),
    answer: state.answers.get(shown.id),
  }
}

fn with_answers(state: State, answered: Triage, verdicts: [Verdict]) -> List<AnsweredVerdict> {
  claim result.size == verdicts.size
  claim every at, shown in result { shown.verdict.value.id == verdicts[at].id }

  var all = List<AnsweredVerdict>()
  for shown in verdicts { all.push(with_answer(state, answered, shown)) }
  all
}

// The counts cover every page.
data Inbox is Json {
  direct_jobs: Int,
  downstream_jobs: Int,
  open_jobs: Int,
  jobs: List<AnsweredVerdict>,
  next: Text?,
}

data Filter is http.Query { show: Show = :all }

fn inbox(
  viewer: Viewer,
  request: Request,
  scope: Scope,
  filter: Filter,
  wanted: PageWanted,
) -> Inbox {
  question = scope.question()
  database.read(request, state => inbox_of(state, viewer, question, filter.show, wanted))
}

// That the pages together have every listed job, and the counts, are only tested.
fn inbox_of(
  state: State,
  viewer: Viewer,
  question: Question,
  show: Show,
  wanted: PageWanted,
) -> Inbox {
  claim fails == (question.notice is some(id) and state.notices.row(id) is none)
  claim if succeeds {
    every shown in result.jobs {
      is_listed(state, viewer, question, show, shown.verdict.value.id)
    }
  }

  (owner, from, to) = (viewer.name, question.from, question.to)
  ids = state.jobs.all_by(it => it.owner).from((owner, from)).before((owner, to)).keys()
  answered = triage.of(state, question.notice, owner, ids)
  (found, selected) = (answered.found, answered.select(state, show))
  page = page_of(state, viewer, question, found, selected, wanted)

  // Large verdicts end a page early. Answers are added afterward, so that they can't move its end.
  Inbox {
    direct_jobs: found.direct_jobs(),
    downstream_jobs: found.downstream_jobs(),
    open_jobs: ids.count(id => answered.is_open(id)),
    jobs: with_answers(state, answered, page.items),
    next: page.next,
  }
}

fn page_of(
  state: State,
  viewer: Viewer,
  question: Question,
  found: Assessment,
  selected: Selection,
  wanted: PageWanted,
) -> store.Page<Verdict> {
  proved require found.is_of(state, question.notice),
    selected.is_of(state, question.notice, viewer.name, found.ids)
  claim every shown in result.items { is_listed(state, viewer, question, selected.show, shown.id) }

  (owner, from, to) = (viewer.name, question.from, question.to)
  sources = upstream.of(found, ids_ahead(state, viewer, question, found, selected, wanted))
  newest_first =
    state.jobs.all_by(it => it.owner).from((owner, from)).before((owner, to)).reversed()
  prove every id: Text {
    if newest_first.plan.rows.get(id) is some(job) { state.jobs.row(id) == some(job) }
  }

  newest_first.page(wanted.cursor, wanted.limit, (id, job) => {
    listing(state, viewer, question, found, selected, sources, id, job)
  })
}

// A page's jobs are found before their verdicts, so that they can share their searches. A full page
// looks at one more job, to see if it's the last.
fn ids_ahead(
  state: State,
  viewer: Viewer,
  question: Question,
  found: Assessment,
  selected: Selection,
  wanted: PageWanted,
) -> List<Text> {
  (owner, from, to) = (viewer.name, question.from, question.to)
  newest_first =
    state.jobs.all_by(it => it.owner).from((owner, from)).before((owner, to)).reversed()
  page = newest_first.page<Text>(wanted.cursor, wanted.limit + 1, (id, job) => {
    if should_list(viewer, question, found, selected, id, job) { id } else { none }
  })

  page.items
}

// The job is the viewer's own, started in the period that's asked about, is affected, and isn't
// hidden by `show`.
spec fn is_listed(state: State, viewer: Viewer, question: Question, show: Show, id: Str) -> Bool {
  opaque

  state.jobs.contents().get(id) is some(job)
    and job.owner == viewer.name
    and question.from <= job.run.time.start < question.to
    and true_status(state, question.notice, id) is not :clear
    and is_shown(state, question.notice, show, id)
}

fn listing(
  state: State,
  viewer: Viewer,
  question: Question,
  found: Assessment,
  selected: Selection,
  sources: Upstream,
  id: Str,
  job: Job,
) -> Verdict? {
  spec is_stored = found.is_of(state, question.notice) and state.jobs.row(id) == some(job)
  claim if is_stored and selected.is_of(state, question.notice, viewer.name, found.ids) {
    (result is not none) == is_listed(state, viewer, question, selected.show, id)
  }

  claim if result is some(shown) { shown.id == id }
  claim if is_stored and sources.is_of(state, question.notice) and result is some(shown) {
    shown.is_true(state, question.notice)
  }

  if not should_list(viewer, question, found, selected, id, job) { return none }
  verdict(state, found, sources, id, job)
}

// This decides what an inbox lists. The index only saves it from being asked about every job.
fn should_list(
  viewer: Viewer,
  question: Question,
  found: Assessment,
  selected: Selection,
  id: Str,
  job: Job,
) -> Bool {
  job.owner == viewer.name
    and question.from <= job.run.time.start < question.to
    and found.status(id) is not :clear
    and selected.has(found.number(id))
}

data JobView is Json {
  answered: format.Flat<AnsweredVerdict>,
  owner: Text,
  machines: Text,
  inputs: List<Text>,
}

fn show_job(viewer: Viewer, request: Request, id: Str) -> JobView {
  database.read(request, state => job_for(state, viewer, id))
}

fn job_for(state: State, viewer: Viewer, id: Str) -> JobView {
  spec may_see = state.jobs.row(id) is some(stored)
    and (stored.owner == viewer.name or viewer.role is not :researcher)

  // Someone else's job gets the very same refusal as one that doesn't exist.
  claim if not may_see { fails refusal and identical(refusal, error.not_found()) }
  claim if may_see { succeeds and result.answered.value.is_true(state, none, id) }

  job = error.found(access.visible_job(state, viewer, id))
  answered = triage.of(state, none, job.owner, [id])
  sources = upstream.of(answered.found, [id])
  JobView {
    answered: format.Flat {
      value: with_answer(state, answered, verdict(state, answered.found, sources, id, job)),
    },
    owner: job.owner,
    machines: machines.list_of(state, job.run.machines),
    inputs: job.inputs,
  }
}
