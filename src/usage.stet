// Finds the machines that no job ran on, and the unknown ones, which no rack has either. That can
// take a look at every job and rack, which is too long for a change, since other writers wait for
// one and it's stopped at its CPU limit. So a route makes a survey first, and its change only
// confirms it, from the few rows that the survey points to.
import error
import server/http { Response }
import server/saved_state { Tx }
import ./blocks { Range, includes }
import ./machines
import ./notation { machines_in }
import ./state { Rack, State }
import ./validity { has_job, is_in_a_rack, is_known, is_valid, ran_on }

// What was found of some machines. `jobs` between them ran on all but those in `without_jobs`.
pub type Survey {
  pub readonly without_jobs: List<Text>,
  pub readonly unknown: List<Text>,
  jobs: List<Text>,
  racked: Racked,
}

// `must_know` are some of `names`, and only they can be `unknown`.
pub fn survey(state: State, names: [Text], must_know: [Text]) -> Survey {
  proved require every name in must_know { names.has(name) }
  claim every name: Text {
    result.without_jobs.has(name) == (names.has(name) and not has_job(state, name))
  }

  claim if is_valid(state) {
    every name: Text {
      result.unknown.has(name) == (must_know.has(name) and not is_known(state, name))
    }
  }

  var search = Search(state, names), jobs = List<Text>()
  for row in state.jobs.all() {
    invariant every name in names {
      if search.has_found(state, name) { has_job(state, name) }
    }

    invariant every name in names {
      every id: Text {
        if ran_on(state, id, name) and not _rest.rows_left().has(id) {
          search.has_found(state, name)
        }
      }
    }

    if search.is_over() { break }
    if search.cross_off(row.value().run.machines) { jobs.push(row.key()) }
  }

  // A rack's machines all have numbers, so a new typo needs no look at the racks.
  doubtful = search.not_found(state, must_know)
  racked = find_in_racks(state, Set.of(doubtful.filter(name => state.machines.has(name))))
  Survey {
    without_jobs: search.not_found(state, names),
    unknown: racked.not_found(state, doubtful),
    jobs,
    racked,
  }
}

// Another write has changed something that a survey rested on.
pub data Outdated {}

// Fails with Outdated unless the survey's rows still account for the same ones of these machines.
pub fn Survey.confirm(self, state: State, names: [Text], must_know: [Text]) {
  proved require every name in must_know { names.has(name) }
  claim if succeeds {
    (every name in names { has_job(state, name) or @without_jobs.has(name) })
      and every name in @without_jobs { names.has(name) }
  }

  claim if succeeds {
    every name in must_know {
      @unknown.has(name) or (is_known(state, name) and state.machines.contents().has(name))
    }
  }

  var search = Search(state, names)
  for id in @jobs {
    invariant every name in names {
      if search.has_found(state, name) { has_job(state, name) }
    }

    ranges = state.jobs.read(id, job => job.run.machines) else panic("no job is ever removed")
    _ = search.cross_off(ranges)
  }

  holds = search.not_found(state, names) == @without_jobs
    and @racked.racks.all(((name, rack)) => state.racks.get(name) == some(rack))
    and @racked.not_found(state, search.not_found(state, must_know)) == @unknown
  if not holds { fail Outdated {} }

  prove every name in @racked.names { is_in_a_rack(state, name) }
}

// A change fails with this to have `until_confirmed` start its request again.
pub fn start_again(edit tx: Tx) -> error.Error {
  tx.rollback()  // Without this, the request couldn't write again.
  error.conflict(code: "outdated")
}

// `attempt` makes a survey and then a change.
pub fn until_confirmed(attempt: fn() -> Response fails error.Error) -> Response {
  loop {
    return attempt() catch refusal {
      if refusal.client_code() == "outdated" { continue }
      fail refusal
    }
  }
}

// `sought` has a 1 under the number of each machine that's still to be found, and none is before
// `first`. It has bytes so that a wide job's part of it is quick to search.
type Search { sought: List<u8>, first: Size = 0 }
  claim every number in 0..@first { not @seeks(number) }

spec fn Search.seeks(self, number: Int) -> Bool { @sought.get(number) == some(1) }

spec fn Search.has_found(self, state: State, name: Text) -> Bool {
  state.machines.contents().get(name) is some(number) and not @seeks(number)
}

fn Search.new(state: State, names: [Text]) -> Search {
  claim every name in names { not result.has_found(state, name) }

  var sought = List.filled(state.machines.size(), u8(0))
  for name in names {
    if state.machines.get(name) is some(number) { sought[number] = 1 }
  }

  Search { sought }
}

fn Search.is_over(edit self) -> Bool {
  claim @sought == old @sought
  claim if result {
    every number: Int { not @seeks(number) }
  }

  while @first < @sought.size and @sought[@first] != 1 { @first += 1 }
  @first >= @sought.size
}

// Returns whether any of these machines was still sought.
fn Search.cross_off(edit self, ranges: [Range]) -> Bool {
  claim every number: Int {
    @seeks(number) == ((old self).seeks(number) and not includes(ranges, number))
  }

  var found = false
  for range in ranges {
    if @sought[range.first..range.last + 1].find(1) is not none {
      @sought[range.first..range.last + 1].fill(0)
      found = true
    }
  }

  found
}

// A name that has no number has never been in a job.
fn Search.not_found(self, state: State, names: [Text]) -> List<Text> {
  claim every name: Text {
    result.has(name) == (names.has(name) and not @has_found(state, name))
  }

  names.filter(name => not (state.machines.get(name) is some(number) and @sought[number] != 1))
}

// Some machines, and the racks that they were found in.
type Racked { names: Set<Text> = Set(), racks: List<(Text, Rack)> = [] }
  claim every name in @names {
    any found in @racks { machines_in(found.1.list).has(name) }
  }

fn find_in_racks(state: State, sought: Set<Text>) -> Racked {
  claim every name: Text {
    result.names.has(name) == (sought.has(name) and is_in_a_rack(state, name))
  }

  var racked = Racked {}
  for row in state.racks.all() {
    invariant every name in racked.names { sought.has(name) and is_in_a_rack(state, name) }
    invariant every name in sought {
      every id: Text {
        if state.racks.contents().get(id) is some(done) and machines_in(done.list).has(name) {
          racked.names.has(name) or _rest.rows_left().has(id)
        }
      }
    }

    if racked.names.size == sought.size {
      proof pigeonhole(racked.names.keys(), name => name, sought.keys())
      break
    }

    rack = row.value()
    found = machines.of_rack(rack).filter(name => sought.has(name) and not racked.names.has(name))
    if found.is_empty() { continue }
    racked.racks.push((row.key(), rack))
    racked.names.extend(found)
  }

  racked
}

fn Racked.not_found(self, state: State, names: [Text]) -> List<Text> {
  names.filter(name => not (state.machines.has(name) and @names.has(name)))
}
