// Works out whom one notice reaches, and how many of their jobs it's still open on.
import bitset { BitSet }
import json { Json }
import ./access { Viewer }
import ./assessment { Assessment }
import ./lineage
import ./state { State }

pub data Entry is Json { owner: Text, direct_jobs: Int, downstream_jobs: Int, open_jobs: Int }

// An entry tells of its owner's jobs and answers, so only the jobs that the viewer may see count.
pub fn of(state: State, viewer: Viewer, notice: Str) -> List<Entry> {
  entries_for(state, notice, access.visible_jobs(state, viewer))
}

// `ids` has all of an owner's jobs, or none of them.
fn entries_for(state: State, notice: Str, ids: [Text]) -> List<Entry> {
  found = assessment.assess(state, notice, ids)
  tallies = ids
    .group_by(id => owner_of(state, id))
    .map((owner, theirs) => tally(state, found, notice, owner, theirs))
    .filter(each => each.direct_jobs + each.downstream_jobs > 0)
  left_open = open_despite_checks(found, tallies.filter(each => not each.checked.is_empty()))
  entries = tallies.map(each => Entry {
    owner: each.owner,
    direct_jobs: each.direct_jobs,
    downstream_jobs: each.downstream_jobs,
    open_jobs: left_open.get(each.owner) else each.kept.size,
  })

  entries.sorted_by(entry => (-entry.open_jobs, entry.owner[..]))
}

fn owner_of(state: State, id: Str) -> Text {
  state.jobs.read(id, job => job.owner) else panic("only a stored job is visible")
}

// What the notice did to one owner's jobs. The lists hold the assessment's numbers.
data Tally {
  owner: Text,
  direct_jobs: Size = 0,
  downstream_jobs: Size = 0,
  kept: List<Size> = [],     // the affected jobs that haven't been discarded
  checked: List<Size> = [],  // the jobs on which the notice has been checked
}

fn tally(state: State, found: Assessment, notice: Str, owner: Str, ids: [Text]) -> Tally {
  var sum = Tally { owner }
  for id in ids {
    (job, status) = (found.number(id), found.status(id))
    (is_checked, is_discarded) = state.answers.read(
      id,
      answer => (answer.checked.has(notice), answer.discarded),
    ) else (false, false)
    if status is :direct { sum.direct_jobs += 1 }
    if status is :downstream { sum.downstream_jobs += 1 }
    if status is not :clear and not is_discarded { sum.kept.push(job) }
    if is_checked { sum.checked.push(job) }
  }

  sum
}

// Returns each of these owners' count of open jobs. A check stops the notice for its owner alone.
fn open_despite_checks(found: Assessment, checkers: [Tally]) -> Map<Text, Int> {
  users = lineage.Users(found.inputs)
  exposed = BitSet.of(found.hits.flat_map(hit => hit.jobs))
  order = users.latest_first(exposed)
  var counts = Map<Text, Int>()
  for batch in checkers.chunks(lineage.max_searches) {
    reached = users.flow_each(exposed, batch.map(checker => BitSet.of(checker.checked)), order)
    for search, checker in batch {
      counts[checker.owner] = checker.kept.count(job => reached.has(search, job))
    }
  }

  counts
}
