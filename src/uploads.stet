// The route by which the scheduler uploads job records. An upload is saved whole, or not at all.
import error
import json { Json }
import time { Timestamp }
import server/http { Request, Response }
import server/verbs { Verbs }
import ./access { Scheduler }
import ./blocks { Block, Second, Span }
import ./hostlist { are_plain }
import ./machines
import ./names { JobId, Name }
import ./notation { machines_in }
import ./sorted_sets { is_set_of, sorted_set }
import ./state { database, Job, State }
import ./validity { are_given_out, is_valid, keeps_numbers, stand_for }
import ./wire

// Other writers wait while an upload is saved, and these keep that short.
const max_jobs = 10_000
const max_machine_names = 200_000

pub fn add_routes(edit router: http.Router<Text>) {
  router.with(
    http.Options { max_body: 8_000_000, cpu: 2s },
    group => group.write("POST /jobs", upload),
  )
}

data Record is Json {
  id: JobId,
  owner: Name,
  project: Name,
  machines: Text,
  start: Timestamp,
  end: Timestamp,
  inputs: List<JobId> = [],
}

data Upload is Json { jobs: List<Record>, replace: Bool = false }

// A record that's been checked, whose machines have no numbers yet.
type NewJob {
  id: Text,
  owner: Text,
  project: Text,
  machine_names: List<Text>,
  time: Span,
  inputs: List<Text>,
}
  claim are_plain(@machine_names)

data Saved is Json { added: Int = 0, replaced: Int = 0, unchanged: Int = 0 }

fn upload(scheduler: Scheduler, request: Request, sent: Upload) -> Response {
  jobs = request.compute(() => read_records(sent.jobs))
  database.write(request, scheduler.caller, (state, _) => {
    http.json_of(200, save(edit state, jobs, sent.replace))
  })
}

fn read_records(records: [Record]) -> List<NewJob> {
  claim if succeeds {
    result.size == records.size and result.all_distinct(job => job.id)
  }

  claim if succeeds {
    every at, job in result { job.is_read_from(records[at]) }
  }

  if records.size > max_jobs { fail too_large() }
  var jobs = List<NewJob>(), ids = Set<Text>(), name_count = 0
  for at, record in records {
    invariant jobs.size == at and jobs.all_distinct(job => job.id)
    invariant every job in jobs { ids.has(job.id) }

    job = read_record("jobs[{at}]", record)
    if ids.has(job.id) {
      fail wire.bad_field("jobs[{at}].id", "is in this upload twice")
    }

    ids.add(job.id)
    name_count += job.machine_names.size
    if name_count > max_machine_names { fail too_large() }
    jobs.push(job)
  }

  jobs
}

fn too_large() -> error.Error {
  error.new(
    413,
    "an upload may have {max_jobs} jobs and {max_machine_names} machine names",
    code: "too_large",
  )
}

spec fn NewJob.is_read_from(self, record: Record) -> Bool {
  opaque

  @id == record.id
    and @owner == record.owner.lower_ascii()
    and @project == record.project
    and wire.is_at(record.start, @time.start)
    and (wire.is_at(record.end, @time.end)
      or (wire.is_at(record.end, @time.start) and @time.end == @time.start + 1))
    and is_set_of(@machine_names, machines_in(record.machines))
    and is_set_of(@inputs, record.inputs)
}

fn read_record(path: Str, record: Record) -> NewJob {
  claim if succeeds { result.id == record.id and result.is_read_from(record) }

  start = wire.read_second("{path}.start", record.start)
  given_end = wire.read_second("{path}.end", record.end)
  if given_end < start {
    fail wire.bad_field("{path}.end", "can't be before the start")
  }

  // A job that took less than a second still ran in that second.
  end = Second.of(max(given_end, start + 1)) else fail wire.bad_field("{path}.start", "is too late")
  if record.inputs.has(record.id) {
    fail wire.bad_field("{path}.inputs", "can't have the job itself")
  }

  NewJob {
    id: record.id,
    owner: names.user_key(record.owner),
    project: record.project,
    machine_names: machines.read_machines("{path}.machines", record.machines),
    time: Span { start, end },
    inputs: sorted_set(record.inputs.map(input => "{input}")),
  }
}

spec fn NewJob.is_stored(self, state: State) -> Bool {
  state.jobs.contents().get(@id) is some(job)
    and job.owner == @owner
    and job.project == @project
    and job.run.time == @time
    and job.inputs == @inputs
    and stand_for(state.machines, job.run.machines, @machine_names)
}

// An answer stays if its job's record does.
spec fn keeps_answers(before: State, after: State) -> Bool {
  every id: Text {
    if after.jobs.contents().get(id) == before.jobs.contents().get(id) {
      after.answers.contents().get(id) == before.answers.contents().get(id)
    }
  }
}

// Schedulers reuse ids. So a record that differs from the stored one needs `may_replace`, or a new
// job could silently erase an affected one.
fn save(edit state: State, jobs: [NewJob], may_replace: Bool) -> Saved {
  claim keeps_numbers(old state.machines, state.machines)
  claim if is_valid(old state) { is_valid(state) }
  claim if succeeds and jobs.all_distinct(new => new.id) {
    every new in jobs { new.is_stored(state) }
  }

  // No other job changes, and nor does any stored one without `may_replace`.
  claim every id: Text {
    if not jobs.any(new => new.id == id)
        or (not may_replace and (old state).jobs.contents().has(id)) {
      state.jobs.contents().get(id) == (old state).jobs.contents().get(id)
    }
  }

  claim if jobs.all_distinct(new => new.id) { keeps_answers(old state, state) }

  var saved = Saved {}, conflicts = List<Text>()
  for at, new in jobs {
    invariant if conflicts.is_empty() and jobs.all_distinct(each => each.id) {
      every done in jobs[..at] { done.is_stored(state) }
    }

    invariant every id: Text {
      if not jobs[..at].any(done => done.id == id) {
        state.jobs.contents().get(id) == (old state).jobs.contents().get(id)
      }
    }

    spec before = state.machines
    run = Block { machines: machines.enroll(edit state, new.machine_names), time: new.time }
    prove every done in jobs[..at] {
      if state.jobs.contents().get(done.id) is some(job)
          and stand_for(before, job.run.machines, done.machine_names) {
        stand_for(state.machines, job.run.machines, done.machine_names)
      }
    }

    job = Job { owner: new.owner, project: new.project, run, inputs: new.inputs }
    match state.jobs.get(new.id) {
      none => {
        state.jobs.insert(new.id, job)
        saved.added += 1
      }
      some(stored) if stored == job => saved.unchanged += 1
      some(_) if may_replace => {
        state.jobs.put(new.id, job)
        state.answers.remove(new.id)  // It was about the old record.
        saved.replaced += 1
      }
      some(_) => conflicts.push(new.id)
    }
  }

  if not conflicts.is_empty() {
    message: Literal = "These ids have other records. To correct them, set replace."
    fail wire.about_names(409, "ids_in_use", message, conflicts.join(" "))
  }

  saved
}
