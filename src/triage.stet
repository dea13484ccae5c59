// Works out what one owner's answers leave open. Like an assessment, nothing of this is saved.
import bitset { BitSet }
import ./affected {
  drew_on, has_checked, inputs_of, is_discarded, is_owned_by, met, reaches, still_reaches,
}
import ./assessment { Assessment, Hit, add_jobs, has_hit }
import ./lineage { is_fed }
import ./proofs/chains { drew_on_by_an_input, open_means_reached, still_reaching_reaches }
import ./proofs/searches {
  are_inputs, fed_has_source, fed_is_still_reached, is_free, is_start, source_feeds,
  unchecked_still_reaches,
}
import ./sorted_sets { sorted_set }
import ./state { State }

part proofs/triage

// Which of the affected jobs an inbox lists.
pub type Show = all | open | first

// The sets hold the assessment's numbers. They only mean something for the owner's own jobs.
pub type Triage {
  pub readonly found: Assessment,
  pub readonly owner: Text,
  still_reached: Map<Text, BitSet>,  // by each notice that's been checked on one of the jobs
  discarded: BitSet,
  open: BitSet,
}

// This is a triage of these stored rows.
pub spec fn Triage.is_of(self, state: State, wanted: Text?) -> Bool {
  opaque

  @found.is_of(state, wanted)
    and are_discarded(state, @owner, @found.ids, @discarded)
    and are_still_reached(state, wanted, @owner, @found.ids, @still_reached)
    and every job, id in @found.ids {
      if is_owned_by(state, @owner, id) { @open.has(job) == affected.is_open(state, wanted, id) }
    }
}

// Assesses these jobs, and applies the owner's answers on them and on all that they drew on.
pub fn Triage.new(state: State, wanted: Text?, owner: Str, ids: [Text]) -> Triage {
  claim fails == (wanted is some(id) and state.notices.row(id) is none)
  claim if succeeds {
    result.owner == owner and result.found.is_of(state, wanted) and result.is_of(state, wanted)
  }

  found = assessment.assess(state, wanted, Set.of(ids))
  proof assessment.parts_are_true(found, state, wanted)
  OwnAnswers { checks, discarded } = own_answers(state, owner, found)
  is_checked = found.faults.notices.map(notice => checks.has(notice))

  // Nothing stops a notice that's never been checked, so one search does for all of those.
  (unchecked_starts, no_stops) = (hit_by_unchecked(found.hits, is_checked), BitSet.new())
  var open = found.consumers.flow(unchecked_starts, no_stops)
  spec unchecked_reach = open
  proof unchecked_are_fed(state, wanted, found, checks, is_checked, unchecked_starts, no_stops)

  var still_reached = Map<Text, BitSet>()
  for at, starts in hit_by_each_checked(found.hits, is_checked) {
    invariant every notice: Text {
      still_reached.has(notice) == (checks.has(notice) and found.faults.notices[..at].has(notice))
    }

    invariant every notice, jobs in still_reached {
      is_reach(state, wanted, owner, found.ids, notice, jobs)
    }

    invariant every job in 0..found.ids.size {
      open.has(job) == (unchecked_reach.has(job) or any _, jobs in still_reached { jobs.has(job) })
    }

    notice = found.faults.notices[at]
    stops = BitSet.of(checks.get(notice) else continue)
    reached = found.consumers.flow(starts, stops)
    proof checked_is_fed(
      state, wanted, owner, found.ids, found.inputs.lists, notice, starts, stops, reached,
    )
    open.add_all(reached)
    still_reached[notice] = reached
  }

  proof all_are_covered(state, wanted, owner, found, checks, still_reached, unchecked_reach, open)
  open.remove_all(discarded)
  prove every job, id in found.ids {
    if is_owned_by(state, owner, id) { open.has(job) == affected.is_open(state, wanted, id) }
  } by {
    open_means_reached(state, wanted, owner, id)
  }

  Triage { found, owner, still_reached, discarded, open }
}

// The jobs on which each notice has been checked.
type Checks = Map<Text, List<Size>>

type OwnAnswers { checks: Checks = Map(), discarded: BitSet = BitSet.new() }

fn own_answers(state: State, owner: Str, found: Assessment) -> OwnAnswers {
  claim are_discarded(state, owner, found.ids, result.discarded)
    and are_checks(state, owner, found.ids, result.checks)

  var own = OwnAnswers {}
  for job in 0..found.numbered.size {
    invariant every other: Int {
      own.discarded.has(other)
        == (0 <= other < job
          and is_owned_by(state, owner, found.ids[other])
          and is_discarded(state, found.ids[other]))
    }

    invariant every other: Int, notice: Text {
      has_check(own.checks, notice, other)
        == (0 <= other < job and has_checked(state, owner, found.ids[other], notice))
    }

    id = found.id(job)
    answer = state.answers.get(id) else continue
    if not is_owned(state, owner, id) { continue }
    if answer.discarded { own.discarded.add(job) }
    add_checks(edit own.checks, job, answer.checked)
  }

  own
}

fn add_checks(edit checks: Checks, job: Size, notices: [Text]) {
  claim every other: Int, notice: Text {
    has_check(checks, notice, other)
      == (has_check(old checks, notice, other) or (other == job and notices.has(notice)))
  }

  for notice in notices { checks.get_or_insert(notice, []).push(job) }
}

fn is_owned(state: State, owner: Str, id: Str) -> Bool {
  claim result == is_owned_by(state, owner, id)

  state.jobs.read(id, job => job.owner == owner) else false
}

fn hit_by_unchecked(hits: [Hit], is_checked: [Bool]) -> BitSet {
  claim every job: Int {
    result.has(job)
      == any fault, checked in is_checked { not checked and has_hit(hits, job, fault) }
  }

  var jobs = BitSet.new()
  for hit in hits {
    if hit.faults.any(fault => not is_checked[fault]) { add_jobs(edit jobs, hit) }
  }

  jobs
}

// Returns the jobs that met each fault, or an empty set for one that hasn't been checked.
fn hit_by_each_checked(hits: [Hit], is_checked: [Bool]) -> List<BitSet> {
  claim result.size == is_checked.size
  claim every fault, jobs in result {
    every job: Int {
      jobs.has(job) == (is_checked[fault] and has_hit(hits, job, fault))
    }
  }

  var jobs = List.filled(is_checked.size, BitSet.new())
  for done, hit in hits {
    for next, fault in hit.faults {
      invariant every other, each in jobs {
        every job: Int {
          each.has(job)
            == (is_checked[other]
              and (has_hit(hits[..done], job, other)
                or ((any given in hit.jobs { given == job })
                  and any earlier in hit.faults[..next] { earlier == other })))
        }
      }

      if is_checked[fault] { add_jobs(edit jobs[fault], hit) }
    }
  }

  jobs
}

pub fn Triage.is_open(self, id: Str) -> Bool {
  claim every state: State, wanted: Text? {
    if @is_of(state, wanted) and is_owned_by(state, @owner, id) {
      result == affected.is_open(state, wanted, id)
    }
  }

  @open.has(@found.number(id))
}

// These are just the notices that are open on the job, sorted and without repeats.
pub spec fn are_open(notices: [Text], state: State, wanted: Text?, id: Str) -> Bool {
  opaque

  (every j in 0..notices.size {
    every i in 0..j { notices[i] < notices[j] }
  })
    and every notice: Text {
      notices.has(notice) == affected.is_open_on(state, wanted, id, notice)
    }
}

// `reaching` are the notices that hit the job, or any that it drew on.
pub fn Triage.open_notices(self, id: Str, reaching: [Text]) -> List<Text> {
  claim every state: State, wanted: Text? {
    if @is_of(state, wanted)
        and is_owned_by(state, @owner, id)
        and (every notice: Text { reaching.has(notice) == reaches(state, wanted, id, notice) }) {
      are_open(result, state, wanted, id)
    }
  }

  job = @found.number(id)
  prove every state: State, wanted: Text?, notice: Text {
    if still_reaches(state, wanted, @owner, id, notice) { reaches(state, wanted, id, notice) }
  } by {
    still_reaching_reaches(state, wanted, @owner, id, notice)
  }

  if @discarded.has(job) { return [] }
  sorted_set(reaching.filter(notice => @still_reached.get(notice)?.has(job) else true))
}

pub spec fn is_shown(state: State, wanted: Text?, show: Show, id: Str) -> Bool {
  match show {
    :all => true
    :open => affected.is_open(state, wanted, id)
    :first => affected.is_first(state, wanted, id)
  }
}

// The jobs that `show` doesn't hide.
pub type Selection { pub readonly show: Show, jobs: BitSet }

pub fn Selection.has(self, job: Size) -> Bool { @show is :all or @jobs.has(job) }

pub spec fn Selection.is_of(self, state: State, wanted: Text?, owner: Str, ids: [Text]) -> Bool {
  opaque

  every job, id in ids {
    if is_owned_by(state, owner, id) {
      (@show is :all or @jobs.has(job)) == is_shown(state, wanted, @show, id)
    }
  }
}

pub fn Triage.select(self, state: State, show: Show) -> Selection {
  claim result.show == show
  claim every wanted: Text? {
    if @is_of(state, wanted) { result.is_of(state, wanted, @owner, @found.ids) }
  }

  Selection { show, jobs: if show is :first { @first(state) } else { @open } }
}

// The owner's open jobs that drew on no open job of theirs. One in a cycle drew on itself.
fn Triage.first(self, state: State) -> BitSet {
  claim every wanted: Text? {
    if @is_of(state, wanted) {
      every job, id in @found.ids {
        if is_owned_by(state, @owner, id) {
          result.has(job) == affected.is_first(state, wanted, id)
        }
      }
    }
  }

  spec inputs = @found.inputs.lists
  own = @open.list().filter(job => is_owned(state, @owner, @found.id(job)))
  (starts, no_stops) = (BitSet.of(own), BitSet.new())
  in_doubt = @found.consumers.flow(starts, no_stops)
  prove every job, id in @found.ids {
    starts.has(job) == (@open.has(job) and is_owned_by(state, @owner, id))
  }

  prove every wanted: Text? {
    if @is_of(state, wanted) {
      every job, id in @found.ids {
        if is_owned_by(state, @owner, id) {
          affected.is_first(state, wanted, id)
            == (starts.has(job) and not any input in inputs[job] { in_doubt.has(input) })
        }
      }
    }
  } by {
    firsts_are_true(self, state, wanted, starts, no_stops, in_doubt)
  }

  BitSet.of(own.filter(job => not @found.inputs.has_any(job, in_doubt)))
}
