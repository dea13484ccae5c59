// Works out which of some stored jobs are affected. Nothing of this is saved, so an answer can't be
// stale, or depend on the order in which notices and records came.
import error
import json { Json }
import ./blocks { Block }
import ./exposure
import ./lineage
import ./state { Notice, State }

pub type Status = direct | downstream | clear
pub Status is Json

// The faults that count. `notices` has the id of each one's notice.
pub data Faults { notices: List<Text> = [], blocks: List<Block> = [] }

// Returns the faults of all the notices that stand, or just of the one that's `wanted`.
pub fn standing_faults(state: State, wanted: Text?) -> Faults {
  notices: List<(Text, Notice)> = match wanted {
    some(id) => [(id, error.found(state.notices.get(id)))]
    none => state.notices.all().to_list()
  }

  var faults = Faults {}
  for (id, notice) in notices {
    if notice.withdrawn_at is not none { continue }
    faults.notices.push(id)
    faults.blocks.push(notice.fault)
  }

  faults
}

// A job that was directly exposed, and the positions of the faults that it met.
data Hit { job: Size, faults: List<Size> }

// The jobs that were asked about and all that they drew on, each under a number.
pub type Assessment {
  pub readonly faults: Faults,
  numbers: Map<Text, Size>,
  inputs: List<List<Size>>,
  hits: List<Hit>,
  steps: List<Size?>,
}

// An input whose record hasn't come yet counts as clear.
pub fn assess(state: State, take faults: Faults, ids: [Text]) -> Assessment {
  var numbers = Map<Text, Size>(), queue = List<Text>()
  for id in ids { _ = number_of(edit numbers, edit queue, id) }

  var inputs = List<List<Size>>(), hits = List<Hit>()
  while inputs.size < queue.size {
    number = inputs.size
    job = state.jobs.get(queue[number]) else {
      inputs.push([])
      continue
    }

    inputs.push(job.inputs.map(input => number_of(edit numbers, edit queue, input)))
    met = faults_met(job.run, faults.blocks)
    if not met.is_empty() { hits.push(Hit { job: number, faults: met }) }
  }

  steps = lineage.steps_downstream(hits.map(hit => hit.job), inputs)
  Assessment { faults, numbers, inputs, hits, steps }
}

// A job that's new gets the next number, which is its place in the queue.
fn number_of(edit numbers: Map<Text, Size>, edit queue: List<Text>, id: Str) -> Size {
  numbers.get_or_insert_by(id, () => {
    queue.push(id)
    queue.size - 1
  })
}

fn faults_met(run: Block, faults: [Block]) -> List<Size> {
  var met = List<Size>()
  for at, fault in faults {
    if exposure.is_exposed(run, fault) { met.push(at) }
  }

  met
}

fn Assessment.number(self, id: Str) -> Size {
  @numbers.get(id) else panic("only an assessed job or its input is asked about")
}

pub fn Assessment.status(self, id: Str) -> Status {
  match @steps[@number(id)] {
    some(0) => :direct
    some(_) => :downstream
    none => :clear
  }
}

// Returns the notices that exposed any job whose results this one drew on.
pub fn Assessment.upstream_notices(self, id: Str) -> List<Text> {
  affected_inputs = @inputs[@number(id)].filter(input => @steps[input] is not none)
  if affected_inputs.is_empty() { return [] }

  upstream = lineage.steps_from(affected_inputs, @inputs)
  var is_met = List.filled(@faults.notices.size, false), notices = List<Text>()
  for hit in @hits {
    if upstream[hit.job] is not none {
      for fault in hit.faults { is_met[fault] = true }
    }
  }

  for at, notice in @faults.notices {
    if is_met[at] { notices.push(notice) }
  }

  notices
}
