// Works out which of some stored jobs are affected. Nothing of this is saved, so an answer can't be
// stale, or depend on the order in which notices and records came.
import bitset { BitSet }
import error
import json { Json }
import ./affected { counted_fault, drew_on, inputs_of, is_direct, is_downstream, is_faulty, met }
import ./blocks { Block, share_a_moment_on_a_machine }
import ./exposure
import ./lineage { Inputs, Consumers, is_fed }
import ./machine_time { is_covered }
import ./proofs/searches { are_inputs, are_numbers, fed_has_source, is_free, source_feeds }
import ./roster { Roster }
import ./state { Notice, State }
import ./timeline { Timeline }

part proofs/assessment

pub type Status = direct | downstream | clear
pub Status is Json

pub spec fn true_status(state: State, wanted: Text?, id: Str) -> Status {
  opaque

  if is_direct(state, wanted, id) { return :direct }
  if is_downstream(state, wanted, id) { :downstream } else { :clear }
}

// The faults that count. `notices` has the id of each one's notice.
pub data Faults { notices: List<Text> = [], blocks: List<Block> = [] }

// Every notice that counts is here once, with its own fault, and no other is.
pub spec fn Faults.are_standing(self, state: State, wanted: Text?) -> Bool {
  @notices.size == @blocks.size
    and @notices.all_distinct(id => id)
    and (every at, id in @notices { counted_fault(state, wanted, id) == some(@blocks[at]) })
    and every id: Text {
      if counted_fault(state, wanted, id) is not none { @notices.has(id) }
    }
}

pub proof fn faults_cover(faults: Faults, state: State, wanted: Text?) {
  require faults.are_standing(state, wanted)
  claim every machine: Int, second: Int {
    is_covered(faults.blocks, machine, second) == is_faulty(state, wanted, machine, second)
  }
}

// Returns the faults of all the notices that stand, or just of the one that's `wanted`.
fn standing_faults(state: State, wanted: Text?) -> Faults {
  claim fails == (wanted is some(id) and state.notices.row(id) is none)
  claim if succeeds { result.are_standing(state, wanted) }

  ids: List<Text> = match wanted {
    some(id) => [id]
    none => state.notices.all().keys()
  }

  var faults = Faults {}
  for at, id in ids {
    invariant faults.notices.size == faults.blocks.size
    invariant every done in ids[..at] {
      if counted_fault(state, wanted, done) is not none { faults.notices.has(done) }
    }

    invariant every kept in faults.notices { ids[..at].has(kept) }

    // A notice's list can be megabytes long, so this doesn't copy the row.
    fault = error.found(state.notices.read(id, notice => fault_if_standing(notice))) else continue
    faults.notices.push(id)
    faults.blocks.push(fault)
  }

  faults
}

fn fault_if_standing(notice: Notice) -> Block? {
  if notice.withdrawn_at is none { notice.fault } else { none }
}

// Returns these jobs' positions in `numbered`, and adds each that's new.
fn number_each(edit numbered: Set<Text>, ids: [Text]) -> List<Size> {
  claim (old numbered).keys().is_prefix_of(numbered.keys())
  claim are_numbers(result, ids, numbered.keys())

  var numbers = List<Size>()
  for id in ids {
    if numbered.position(id) is some(number) {
      numbers.push(number)
    } else {
      numbers.push(numbered.size)
      numbered.add(id)
    }
  }

  numbers
}

// Jobs that were directly exposed, and the positions of the faults that each of them met. A wide
// fault hits many jobs alike, so those share a hit, and a verdict goes through its faults once.
pub data Hit { jobs: List<Size>, faults: List<Size> }

// The jobs that met each list of faults.
type Groups = Map<List<Size>, List<Size>>

fn hits_of(take groups: Groups) -> List<Hit> {
  claim every hit in result { (old groups).get(hit.faults) == some(hit.jobs) }
  claim every faults, jobs in old groups { result.has(Hit { jobs, faults }) }

  var hits = List<Hit>()
  for (faults, jobs) in take groups.into_list() { hits.push(Hit { jobs, faults }) }
  hits
}

// The jobs that were asked about and all that they drew on, each under a number, which is its
// position in `numbered`. There can be millions, so that's the only copy of their ids.
pub type Assessment {
  pub readonly faults: Faults,
  pub readonly numbered: Set<Text>,
  pub readonly ids: ProofOnly<List<Text>>,
  pub readonly asked: Size,  // how many were asked about, which come first
  pub readonly inputs: Inputs,
  pub readonly consumers: Consumers,
  pub readonly hits: List<Hit>,
  pub readonly exposed: BitSet,
  pub readonly reached: BitSet,  // the exposed jobs, and all that drew on one
}
  claim @ids == @numbered.keys()

// This is an assessment of these stored rows.
pub spec fn Assessment.is_of(self, state: State, wanted: Text?) -> Bool {
  opaque

  @faults.are_standing(state, wanted)
    and @ids.all_distinct(id => id)
    and are_inputs(state, @ids, @inputs.lists)
    and @consumers.inputs == @inputs.lists
    and are_hits(state, @faults.blocks, @ids, @hits)
    and (every job, id in @ids { @exposed.has(job) == is_direct(state, wanted, id) })
    and every job, id in @ids { @reached.has(job) == is_affected(state, wanted, id) }
}

pub spec fn has_hit(hits: [Hit], job: Int, fault: Int) -> Bool {
  any hit in hits {
    (any each in hit.jobs { each == job }) and any each in hit.faults { each == fault }
  }
}

// What the parts of an assessment that other modules can read mean.
pub proof fn parts_are_true(found: Assessment, state: State, wanted: Text?) {
  require found.is_of(state, wanted)
  claim found.faults.are_standing(state, wanted)
    and are_inputs(state, found.ids, found.inputs.lists)
  claim every job, id in found.ids {
    found.reached.has(job) == (true_status(state, wanted, id) is not :clear)
  }

  claim found.consumers.inputs == found.inputs.lists
  claim every job, id in found.ids { found.exposed.has(job) == is_direct(state, wanted, id) }
  claim found.ids.all_distinct(id => id)
  claim every job, id in found.ids {
    every at, notice in found.faults.notices {
      has_hit(found.hits, job, at) == met(state, wanted, id, notice)
    }
  } by {
    hits_are_met(state, wanted, found.faults, found.ids, found.hits, job, at)
  }
}

// An input whose record hasn't come yet counts as clear.
pub fn assess(state: State, wanted: Text?, take ids: Set<Text>) -> Assessment {
  claim fails == (wanted is some(id) and state.notices.row(id) is none)
  claim if succeeds {
    result.faults.are_standing(state, wanted) and result.is_of(state, wanted)
  }

  claim if succeeds {
    result.asked == (old ids).size and (old ids).keys().is_prefix_of(result.ids)
  }

  faults = standing_faults(state, wanted)
  (by_time, by_machine) = (timeline.of(faults.blocks), roster.of(faults.blocks))
  asked = ids.size
  var numbered = ids, inputs = Inputs(), groups = Groups()
  while inputs.job_count() < numbered.size {
    invariant (old ids).keys().is_prefix_of(numbered.keys()) and inputs.lists.size <= numbered.size

    // A visited job's inputs all have numbers, so the search ends with none left out.
    invariant every n, numbers in inputs.lists {
      are_numbers(numbers, inputs_of(state, numbered.keys()[n]), numbered.keys())
    }

    // Just those jobs that have been visited and were exposed are in `groups`.
    invariant are_grouped(state, faults.blocks, numbered.keys()[..inputs.lists.size], groups)

    // A record can have many inputs or machines, so this doesn't copy it.
    number = inputs.job_count()
    visited = copy numbered.key_at(number)
    (numbers, positions) = state.jobs.read(visited, job => {
      (
        number_each(edit numbered, job.inputs),
        faults_met(job.run, faults.blocks, by_time, by_machine),
      )
    }) else ([], [])

    inputs.push(numbers)
    if not positions.is_empty() { groups.get_or_insert(positions, []).push(number) }
  }

  hits = hits_of(groups)
  prove are_hits(state, faults.blocks, numbered.keys(), hits)
  (consumers, exposed, no_stops) = (Consumers(inputs), jobs_of(hits), BitSet.new())
  reached = consumers.flow(exposed, no_stops)
  proof hits_are_direct(state, wanted, faults, numbered.keys(), hits)
  proof fed_are_affected(state, wanted, numbered.keys(), inputs.lists, exposed, no_stops)

  spec all_ids = numbered.keys()
  Assessment {
    faults,
    numbered,
    ids: proof_only(all_ids),
    asked,
    inputs,
    consumers,
    hits,
    exposed,
    reached,
  }
}

fn jobs_of(hits: [Hit]) -> BitSet {
  claim every job: Int { result.has(job) == is_in_a_hit(job, hits) }

  var jobs = BitSet.new()
  for hit in hits { add_jobs(edit jobs, hit) }
  jobs
}

pub fn add_jobs(edit jobs: BitSet, hit: Hit) {
  claim every job: Int {
    jobs.has(job) == ((old jobs).has(job) or any each in hit.jobs { each == job })
  }

  for job in hit.jobs { jobs.add(job) }
}

fn faults_met(run: Block, faults: [Block], by_time: Timeline, by_machine: Roster) -> List<Size> {
  proved require by_time.is_of(faults), by_machine.is_of(faults)
  claim are_met(result, run, faults)

  by_machine.narrow(by_time.near(run.time), run).filter(at => exposure.is_exposed(run, faults[at]))
}

pub fn Assessment.number(self, id: Str) -> Size {
  claim result < @ids.size and @ids[result] == id

  @numbered.position(id) else panic("only an assessed job or its input is asked about")
}

pub fn Assessment.id(self, job: Size) -> Str {
  claim job < @ids.size and result == @ids[job]

  @numbered.key_at(job)
}

pub fn Assessment.status(self, id: Str) -> Status {
  claim every state: State, wanted: Text? {
    if @is_of(state, wanted) { result == true_status(state, wanted, id) }
  }

  job = @number(id)
  if @exposed.has(job) { :direct } else if @reached.has(job) { :downstream } else { :clear }
}

// These count only the jobs that were asked about.
pub fn Assessment.direct_jobs(self) -> Int { @exposed.count_in(0, @asked) }

pub fn Assessment.downstream_jobs(self) -> Int { @reached.count_in(0, @asked) - @direct_jobs() }
