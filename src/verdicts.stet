// Builds a job's verdict, which says what reached the job, and what its owner has left open.
import format
import json { Json }
import time { Timestamp }
import ./affected { are_upstream, is_faulty, is_owned_by, met, reaches, time_where }
import ./assessment { Assessment, Status, true_status }
import ./blocks { Block, share_a_moment_on_a_machine }
import ./exposure
import ./machine_time { is_covered }
import ./machines
import ./notation { machines_in }
import ./state { Answer, Job, State }
import ./triage { Triage, are_open }
import ./upstream { Upstream }
import ./validity { are_given_out, has_machine, is_valid }
import ./wire

// The machines and the time that a job shared with one notice.
data Exposure is Json { notice: Text, machines: Text, start: Timestamp, end: Timestamp }

pub data Verdict is Json {
  id: Text,
  project: Text,
  start: Timestamp,
  end: Timestamp,
  status: Status,
  exposed_machine_seconds: Int,
  exposures: List<Exposure>,
  affected_inputs: List<Text>,
  upstream_notices: List<Text>,
  missing_inputs: List<Text>,
}

// The verdict is on a stored job, and says what the stored jobs and notices imply.
pub spec fn Verdict.is_true(self, state: State, wanted: Text?) -> Bool {
  opaque

  job = state.jobs.contents().get(@id) else return false
  exposed = time_where(
    (machine, second) => job.run.covers(machine, second)
      and is_faulty(state, wanted, machine, second)
  )
  @project == job.project
    and wire.is_at(@start, job.run.time.start)
    and wire.is_at(@end, job.run.time.end)
    and @status == true_status(state, wanted, @id)
    and @exposed_machine_seconds == exposed
    and are_exposures(@exposures, state, wanted, @id)
    and (every shown in @exposures {
      affected.counted_fault(state, wanted, shown.notice) is some(fault)
        and names_shared(state, shown.machines, job.run, fault)
        and shown.is_time_shared(job.run, fault)
    })
    and @affected_inputs
      == job.inputs.filter(input => true_status(state, wanted, input) is not :clear)
    and are_upstream(@upstream_notices, state, wanted, @id)
    and @missing_inputs == job.inputs.filter(input => state.jobs.contents().get(input) is none)
}

spec fn are_exposures(all: [Exposure], state: State, wanted: Text?, id: Str) -> Bool {
  every notice: Text {
    met(state, wanted, id, notice) == any shown in all { shown.notice == notice }
  }
}

spec fn Exposure.is_time_shared(self, run: Block, fault: Block) -> Bool {
  opaque

  wire.is_at(@start, max(run.time.start, fault.time.start))
    and wire.is_at(@end, min(run.time.end, fault.time.end))
}

// The list names just the machines that are in both blocks.
spec fn names_shared(state: State, list: Str, run: Block, fault: Block) -> Bool {
  opaque

  if is_valid(state) and are_given_out(state.machines, run.machines) {
    every name: Text {
      machines_in(list).has(name)
        == (has_machine(state.machines, run.machines, name)
          and has_machine(state.machines, fault.machines, name))
    }
  } else {
    true
  }
}

// Panics unless both `found` and `upstream` were made for this job.
pub fn verdict(state: State, found: Assessment, upstream: Upstream, id: Str, job: Job) -> Verdict {
  claim result.id == id
  claim every wanted: Text? {
    if found.is_of(state, wanted)
        and upstream.is_of(state, wanted)
        and state.jobs.row(id) == some(job) {
      result.is_true(state, wanted)
    }
  }

  exposed = exposure.exposed_seconds_of(job.run, found.faults.blocks)
  prove every wanted: Text? {
    if found.is_of(state, wanted) {
      exposed == time_where(
        (machine, second) => job.run.covers(machine, second)
          and is_faulty(state, wanted, machine, second)
      )
    }
  } by {
    assessment.faults_cover(found.faults, state, wanted)
    affected.same_time(
      (machine, second) => is_covered([job.run], machine, second)
        and is_covered(found.faults.blocks, machine, second),
      (machine, second) => job.run.covers(machine, second)
        and is_faulty(state, wanted, machine, second),
    )
  }

  affected_inputs = job.inputs.filter(input => found.status(input) is not :clear)
  prove every wanted: Text? {
    if found.is_of(state, wanted) {
      affected_inputs == job.inputs.filter(input => true_status(state, wanted, input) is not :clear)
    }
  }

  Verdict {
    id,
    project: job.project,
    start: wire.timestamp(job.run.time.start),
    end: wire.timestamp(job.run.time.end),
    status: found.status(id),
    exposed_machine_seconds: exposed,
    exposures: exposures(state, found, job),
    affected_inputs,
    upstream_notices: upstream.notices(id),
    missing_inputs: job.inputs.filter(input => not state.jobs.has(input)),
  }
}

fn exposures(state: State, found: Assessment, job: Job) -> List<Exposure> {
  claim every shown in result {
    any at, fault in found.faults.blocks {
      found.faults.notices.get(at) == some(shown.notice)
        and names_shared(state, shown.machines, job.run, fault)
        and shown.is_time_shared(job.run, fault)
    }
  }

  claim every notice: Text {
    (any shown in result { shown.notice == notice }) == any at, fault in found.faults.blocks {
      found.faults.notices.get(at) == some(notice) and share_a_moment_on_a_machine(job.run, fault)
    }
  }

  var all = List<Exposure>()
  for at, fault in found.faults.blocks {
    if exposure_to(state, job.run, found.faults.notices[at], fault) is some(shown) {
      all.push(shown)
    }
  }

  all
}

fn exposure_to(state: State, run: Block, notice: Str, fault: Block) -> Exposure? {
  claim (result is not none) == share_a_moment_on_a_machine(run, fault)
  claim if result is some(shown) { shown.notice == notice }
  claim if result is some(shown) { names_shared(state, shown.machines, run, fault) }
  claim if result is some(shown) { shown.is_time_shared(run, fault) }

  both = try blocks.overlap(run, fault)
  Exposure {
    notice,
    machines: machines.list_of(state, both.machines),
    start: wire.timestamp(both.time.start),
    end: wire.timestamp(both.time.end),
  }
}

// A verdict, with what the job's owner has answered, and what that leaves open.
pub data AnsweredVerdict is Json {
  verdict: format.Flat<Verdict>,
  open_notices: List<Text>,
  answer: Answer?,
}

pub spec fn AnsweredVerdict.is_true(self, state: State, wanted: Text?, id: Str) -> Bool {
  @verdict.value.id == id
    and @verdict.value.is_true(state, wanted)
    and are_open(@open_notices, state, wanted, id)
    and @answer == state.answers.contents().get(id)
}

pub fn with_answer(state: State, triage: Triage, shown: Verdict) -> AnsweredVerdict {
  claim result.verdict.value.id == shown.id
  claim every wanted: Text? {
    if triage.is_of(state, wanted)
        and is_owned_by(state, triage.owner, shown.id)
        and shown.is_true(state, wanted) {
      result.is_true(state, wanted, shown.id)
    }
  }

  reaching = shown.exposures.map(shared => shared.notice) + shown.upstream_notices
  prove every wanted: Text?, notice: Text {
    if shown.is_true(state, wanted) {
      reaching.has(notice) == reaches(state, wanted, shown.id, notice)
    }
  }

  AnsweredVerdict {
    verdict: format.Flat { value: shown },
    open_notices: triage.open_notices(shown.id, reaching),
    answer: state.answers.get(shown.id),
  }
}

pub fn with_answers(state: State, triage: Triage, verdicts: [Verdict]) -> List<AnsweredVerdict> {
  claim result.size == verdicts.size
  claim every at, shown in result { shown.verdict.value.id == verdicts[at].id }

  var all = List<AnsweredVerdict>()
  for shown in verdicts { all.push(with_answer(state, triage, shown)) }
  all
}
