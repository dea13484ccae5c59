// Works out what one owner's answers leave open. Like an assessment, nothing of this is saved.
import bitset { BitSet }
import ./assessment { Assessment, Hit }
import ./hostlist
import ./lineage
import ./state { State }

// Which of the affected jobs an inbox lists.
pub type Show = all | open | first

// The sets hold the assessment's numbers. They only mean something for the owner's own jobs.
pub type Triage {
  pub readonly found: Assessment,
  owner: Text,
  still_reached: Map<Text, BitSet>,  // by each notice that's been checked on one of the jobs
  discarded: BitSet,
  open: BitSet,
}

pub fn of(state: State, take found: Assessment, owner: Str) -> Triage {
  Answered { checks, discarded } = answered_by(state, owner, found.ids)
  is_checked = found.faults.notices.map(notice => checks.has(notice))
  users = lineage.Users(found.inputs)

  // Nothing stops a notice that's never been checked, so one search does for all of those.
  var open = users.flow(hit_by_unchecked(found.hits, is_checked), BitSet.new())
  var still_reached = Map<Text, BitSet>()
  for at, starts in hit_by_each_checked(found.hits, is_checked) {
    notice = found.faults.notices[at]
    stops = checks.get(notice) else continue
    reached = users.flow(starts, BitSet.of(stops))
    open.add_all(reached)
    still_reached[notice] = reached
  }

  open.remove_all(discarded)
  Triage { found, owner, still_reached, discarded, open }
}

// `checks` has the jobs on which each notice has been checked.
type Answered { checks: Map<Text, List<Size>> = Map(), discarded: BitSet = BitSet.new() }

fn answered_by(state: State, owner: Str, ids: [Text]) -> Answered {
  var answered = Answered {}
  for job, id in ids {
    answer = state.answers.get(id) else continue
    if not is_owned(state, owner, id) { continue }
    if answer.discarded { answered.discarded.add(job) }
    for notice in answer.checked { answered.checks.get_or_insert(notice, []).push(job) }
  }

  answered
}

fn is_owned(state: State, owner: Str, id: Str) -> Bool {
  state.jobs.read(id, job => job.owner == owner) else false
}

fn hit_by_unchecked(hits: [Hit], is_checked: [Bool]) -> BitSet {
  var jobs = BitSet.new()
  for hit in hits {
    if hit.faults.any(fault => not is_checked[fault]) {
      for job in hit.jobs { jobs.add(job) }
    }
  }

  jobs
}

// Returns the jobs that met each fault, or an empty set for one that hasn't been checked.
fn hit_by_each_checked(hits: [Hit], is_checked: [Bool]) -> List<BitSet> {
  var jobs = List.filled(is_checked.size, BitSet.new())
  for hit in hits {
    for fault in hit.faults {
      if is_checked[fault] {
        for job in hit.jobs { jobs[fault].add(job) }
      }
    }
  }

  jobs
}

pub fn Triage.is_open(self, id: Str) -> Bool { @open.has(@found.number(id)) }

// `reaching` are the notices that hit the job, or any that it drew on.
pub fn Triage.open_notices(self, id: Str, reaching: [Text]) -> List<Text> {
  job = @found.number(id)
  if @discarded.has(job) { return [] }
  hostlist.sorted_set(reaching.filter(notice => @still_reached.get(notice)?.has(job) else true))
}

// Returns the numbers of the jobs that `show` doesn't hide, or none if it hides nothing.
pub fn Triage.narrowed(self, state: State, show: Show) -> BitSet? {
  match show {
    :all => none
    :open => @open
    :first => @first(state)
  }
}

// The owner's open jobs that drew on no open job of theirs. One in a cycle drew on itself.
fn Triage.first(self, state: State) -> BitSet {
  inputs = @found.inputs
  own = @open.list().filter(job => is_owned(state, @owner, @found.ids[job]))
  in_doubt = lineage.Users(inputs).flow(BitSet.of(own), BitSet.new())
  BitSet.of(own.filter(job => not inputs[job].any(input => in_doubt.has(input))))
}
