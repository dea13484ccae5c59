// Works out whom one notice reaches, and how many of their jobs it's still open on.
import bitset { BitSet }
import error
import json { Json }
import ./access { Viewer }
import ./affected {
  has_checked, is_direct, is_discarded, is_open, is_owned_by, reaches, still_reaches,
}
import ./assessment { Assessment, true_status }
import ./flows { Flows, max_searches }
import ./lineage { is_fed }
import ./proofs/chains { still_reaching_reaches }
import ./proofs/searches { are_numbers, fed_is_still_reached, unchecked_still_reaches }
import ./state { State }

part proofs/owners

pub data Entry is Json { owner: Text, direct_jobs: Int, downstream_jobs: Int, open_jobs: Int }

// How many of the owner's stored jobs pass the test.
spec fn jobs_where(state: State, owner: Str, test: fn(Text) -> Bool) -> Int {
  state.jobs.contents().keys().count(id => is_owned_by(state, owner, id) and test(id))
}

// These are the words in which an inbox's verdicts are proved, with `?notice=`.
spec fn Entry.is_true(self, state: State, notice: Text) -> Bool {
  @direct_jobs == jobs_where(state, @owner, id => true_status(state, notice, id) is :direct)
    and @downstream_jobs
      == jobs_where(state, @owner, id => true_status(state, notice, id) is :downstream)
    and @open_jobs == jobs_where(state, @owner, id => is_open(state, notice, id))
}

spec fn is_reached(state: State, notice: Text, owner: Str) -> Bool {
  opaque

  any id: Text {
    is_owned_by(state, owner, id) and reaches(state, notice, id, notice)
  }
}

spec fn are_in_order(entries: [Entry]) -> Bool {
  every j, later in entries {
    every earlier in entries[..j] {
      earlier.open_jobs > later.open_jobs
        or (earlier.open_jobs == later.open_jobs and earlier.owner < later.owner)
    }
  }
}

// There's one true entry for each owner whom the notice reaches, but a researcher gets nobody
// else's.
pub spec fn are_shown(entries: [Entry], state: State, viewer: Viewer, notice: Text) -> Bool {
  (every owner: Text {
    (any entry in entries { entry.owner == owner })
      == (is_reached(state, notice, owner)
        and (owner == viewer.name or viewer.role is not :researcher))
  })
    and entries.all_distinct(entry => entry.owner)
    and (every entry in entries { entry.is_true(state, notice) })
    and are_in_order(entries)
}

// An entry tells of its owner's jobs and answers, so only the jobs that the viewer may see count.
pub fn of(state: State, viewer: Viewer, notice: Text) -> List<Entry> {
  claim fails == (state.notices.row(notice) is none)
  claim if succeeds { are_shown(result, state, viewer, notice) }

  // A withdrawn notice reaches nobody, so no job has to be read.
  if error.found(state.notices.read(notice, posted => posted.withdrawn_at is not none)) {
    return []
  }

  ids = access.visible_jobs(state, viewer)
  prove every owner: Text, id: Text {
    if is_owned_by(state, owner, id) {
      ids.keys().has(id) == (owner == viewer.name or viewer.role is not :researcher)
    }
  }

  entries_for(state, notice, ids)
}

fn entries_for(state: State, notice: Text, take ids: Set<Text>) -> List<Entry> {
  proved require are_whole(state, ids.keys())
  claim fails == (state.notices.row(notice) is none)
  claim if succeeds {
    every owner: Text {
      (any entry in result { entry.owner == owner })
        == (is_reached(state, notice, owner) and has_job_in(state, owner, (old ids).keys()))
    }
  }

  claim if succeeds {
    result.all_distinct(entry => entry.owner) and are_in_order(result)
  }

  claim if succeeds {
    every entry in result { entry.is_true(state, notice) }
  }

  found = assessment.assess(state, notice, ids)
  prove found.ids[..found.asked] == (old ids).keys()
  tallies = tally_each(state, found, notice, by_owner(state, found, notice))
  left_open = open_despite_checks(found, tallies.filter(each => not each.checked.is_empty()))
  in_order(tallies.map(each => Entry {
    owner: each.owner,
    direct_jobs: each.direct_jobs,
    downstream_jobs: each.downstream_jobs,
    open_jobs: left_open.get(each.owner) else each.kept.size,
  }))
}

fn in_order(entries: [Entry]) -> List<Entry> {
  proved require entries.all_distinct(entry => entry.owner)
  claim is_permutation(result, entries)
  claim result.all_distinct(entry => entry.owner) and are_in_order(result)

  entries.sorted_by(entry => (-entry.open_jobs, entry.owner[..]))
}

// Groups the affected ones of the jobs that were asked about.
fn by_owner(state: State, found: Assessment, notice: Text) -> Map<Text, List<Size>> {
  proved require found.is_of(state, notice), found.asked <= found.ids.size
  proved require are_whole(state, found.ids[..found.asked])
  claim every owner: Text {
    result.has(owner)
      == (is_reached(state, notice, owner) and has_job_in(state, owner, found.ids[..found.asked]))
  }

  claim every owner, theirs in result { are_numbers_of(state, notice, owner, found.ids, theirs) }

  jobs = found.reached.list().filter(job => job < found.asked)
  prove jobs.all_distinct(job => job)
  groups = jobs.group_by(job => {
    state.jobs.read(found.id(job), stored => stored.owner) else panic("these jobs are stored")
  })

  proof groups_are_whole(state, found, notice, groups)
  groups
}

// What the notice did to one owner's affected jobs. The lists hold the assessment's numbers.
data Tally {
  owner: Text,
  direct_jobs: Size = 0,
  downstream_jobs: Size = 0,
  kept: List<Size> = [],     // those that haven't been discarded
  checked: List<Size> = [],  // those on which the notice has been checked
}

fn tally_each(
  state: State,
  found: Assessment,
  notice: Text,
  jobs: Map<Text, List<Size>>,
) -> List<Tally> {
  proved require found.is_of(state, notice)
  proved require every owner, theirs in jobs {
    are_numbers_of(state, notice, owner, found.ids, theirs)
  }

  claim result.all_distinct(each => each.owner)
  claim every each in result { each.is_true(state, notice, found.ids) }
  claim every owner: Text {
    (any each in result { each.owner == owner }) == jobs.has(owner)
  }

  var tallies = List<Tally>()
  for owner, theirs in jobs { tallies.push(tally(state, found, notice, owner, theirs)) }
  tallies
}

fn tally(state: State, found: Assessment, notice: Text, owner: Str, jobs: [Size]) -> Tally {
  proved require found.is_of(state, notice), are_numbers_of(state, notice, owner, found.ids, jobs)
  claim result.owner == owner and result.is_true(state, notice, found.ids)

  spec ids = ids_of(jobs, found.ids)
  proof numbers_give_ids(state, notice, owner, found.ids, jobs)
  var sum = Tally { owner }
  for at, job in jobs {
    invariant sum.owner == owner and sum.is_sum_of(state, notice, found.ids, ids[..at])

    id = found.id(job)
    prove id == ids[at]
      and is_owned_by(state, owner, id)
      and true_status(state, notice, id) is not :clear
    (is_checked, discarded) = state.answers.read(
      id,
      answer => (answer.checked.has(notice), answer.discarded),
    ) else (false, false)
    if found.exposed.has(job) { sum.direct_jobs += 1 } else { sum.downstream_jobs += 1 }
    if not discarded { sum.kept.push(job) }
    if is_checked { sum.checked.push(job) }
  }

  proof sum_is_true(sum, state, notice, found, ids)
  sum
}

// Returns each of these owners' count of open jobs. A check stops the notice for its owner alone.
fn open_despite_checks(found: Assessment, checkers: [Tally]) -> Map<Text, Int> {
  claim every checker in checkers { result.has(checker.owner) }
  claim every state: State, notice: Text {
    if are_tallies(checkers, state, notice, found) { are_open_counts(result, state, notice) }
  }

  if checkers.is_empty() { return Map() }
  (consumers, exposed) = (found.consumers, found.exposed)
  order = consumers.latest_first(exposed)
  var counts = Map<Text, Int>()
  for first in 0..checkers.size by max_searches {
    batch = checkers[first..].first_items(max_searches)
    stops = batch.map(checker => BitSet.of(checker.checked))
    reached = consumers.flow_each(exposed, stops, order)
    for search, checker in batch {
      invariant every done in checkers[..first + search] { counts.has(done.owner) }
      invariant every state: State, notice: Text {
        if are_tallies(checkers, state, notice, found) { are_open_counts(counts, state, notice) }
      }

      open_jobs = checker.kept.count(job => reached.has(search, job))
      prove every state: State, notice: Text {
        if are_tallies(checkers, state, notice, found) {
          open_jobs == jobs_where(state, checker.owner, id => is_open(state, notice, id))
        }
      } by {
        search_finds_open(checker, state, notice, found, exposed, stops[search], reached, search)
      }

      counts[checker.owner] = open_jobs
    }
  }

  counts
}
