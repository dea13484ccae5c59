// Finds the machines that no job ran on, and the unknown ones, which no rack has either. That can
// take a look at every job and rack, which is too long for a change, since other writers wait for
// one and it's stopped at its CPU limit. So a route makes a survey first, and its change only
// confirms it, from the few rows that the survey points to.
import error
import server/http { Response }
import server/saved_state { Tx }
import ./blocks { Range }
import ./machines
import ./state { Rack, State }

// What was found of some machines. `jobs` between them ran on all but those in `without_jobs`.
pub type Survey {
  pub readonly without_jobs: List<Text>,
  pub readonly unknown: List<Text>,
  jobs: List<Text>,
  racked: Racked,
}

// `must_know` are some of `names`, and only they can be `unknown`.
pub fn survey(state: State, names: [Text], must_know: [Text]) -> Survey {
  var search = Search(state, names), jobs = List<Text>()
  for row in state.jobs.all() {
    if search.is_over() { break }
    if search.cross_off(row.value().run.machines) { jobs.push(row.key()) }
  }

  // A rack's machines all have numbers, so a new typo needs no look at the racks.
  doubtful = search.not_found(state, must_know)
  racked = find_in_racks(state, Set.of(doubtful.filter(name => state.machines.has(name))))
  Survey {
    without_jobs: search.not_found(state, names),
    unknown: racked.not_found(state, doubtful),
    jobs,
    racked,
  }
}

// Another write has changed something that a survey rested on.
pub data Outdated {}

// Fails with Outdated unless the survey's rows still account for the same ones of these machines.
pub fn Survey.confirm(self, state: State, names: [Text], must_know: [Text]) {
  var search = Search(state, names)
  for id in @jobs {
    ranges = state.jobs.read(id, job => job.run.machines) else panic("no job is ever removed")
    _ = search.cross_off(ranges)
  }

  holds = search.not_found(state, names) == @without_jobs
    and @racked.racks.all(((name, rack)) => state.racks.get(name) == some(rack))
    and @racked.not_found(state, search.not_found(state, must_know)) == @unknown
  if not holds { fail Outdated {} }
}

// A change fails with this to have `until_confirmed` start its request again.
pub fn start_again(edit tx: Tx) -> error.Error {
  tx.rollback()  // Without this, the request couldn't write again.
  error.conflict(code: "outdated")
}

// `attempt` makes a survey and then a change.
pub fn until_confirmed(attempt: fn() -> Response fails error.Error) -> Response {
  loop {
    return attempt() catch refusal {
      if refusal.client_code() == "outdated" { continue }
      fail refusal
    }
  }
}

// `wanted` has a 1 under the number of each machine that's still to be found, and none is before
// `first`. It has bytes so that a wide job's part of it is quick to search.
type Search { wanted: List<u8>, first: Size = 0 }

fn Search.new(state: State, names: [Text]) -> Search {
  var wanted = List.filled(state.machines.size(), u8(0))
  for name in names {
    if state.machines.get(name) is some(number) { wanted[number] = 1 }
  }

  Search { wanted }
}

fn Search.is_over(edit self) -> Bool {
  while @first < @wanted.size and @wanted[@first] != 1 { @first += 1 }
  @first >= @wanted.size
}

// Returns whether any of these machines was still wanted.
fn Search.cross_off(edit self, ranges: [Range]) -> Bool {
  var found = false
  for range in ranges {
    if @wanted[range.first..range.last + 1].find(1) is not none {
      @wanted[range.first..range.last + 1].fill(0)
      found = true
    }
  }

  found
}

// A name that has no number has never been in a job.
fn Search.not_found(self, state: State, names: [Text]) -> List<Text> {
  names.filter(name => not (state.machines.get(name) is some(number) and @wanted[number] != 1))
}

// Some machines, and the racks that they were found in.
type Racked { names: Set<Text> = Set(), racks: List<(Text, Rack)> = [] }

fn find_in_racks(state: State, wanted: Set<Text>) -> Racked {
  var racked = Racked {}
  for row in state.racks.all() {
    if racked.names.size == wanted.size { break }
    rack = row.value()
    found = machines.of_rack(rack).filter(name => wanted.has(name) and not racked.names.has(name))
    if found.is_empty() { continue }
    racked.racks.push((row.key(), rack))
    racked.names.extend(found)
  }

  racked
}

fn Racked.not_found(self, state: State, names: [Text]) -> List<Text> {
  names.filter(name => not (state.machines.has(name) and @names.has(name)))
}
