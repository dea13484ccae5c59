import ./blocks { Block }
import ./fixtures { block, job_on }
import ./machines

fn names_in(list: Str) -> List<Text> { machines.read_machines("machines", list) }

fn put_job(edit state: State, id: Str, list: Str) {
  ranges = machines.enroll(edit state, names_in(list))
  state.jobs.put(id, job_on(Block { ..block([]), machines: ranges }))
}

test "a survey points only to the jobs that add a machine" {
  var state = State {}
  put_job(edit state, "1", "cn[1-2]")
  put_job(edit state, "2", "cn[2,9]")
  put_job(edit state, "3", "cn[2-3]")
  found = survey(state, names_in("cn[1-4]"), [])
  expect found.without_jobs == ["cn4"] and found.jobs == ["1", "3"]
}

test "a survey is outdated once a job that it rests on moves, or there's another machine" {
  var state = State {}
  put_job(edit state, "1", "cn1")
  put_job(edit state, "2", "cn1")
  found = survey(state, names_in("cn[1-2]"), [])
  expect found.confirm(state, names_in("cn[1-3]"), []) fails Outdated {}

  put_job(edit state, "2", "cn9")
  expect found.confirm(state, names_in("cn[1-2]"), []) succeeds
  put_job(edit state, "1", "cn9")
  expect found.confirm(state, names_in("cn[1-2]"), []) fails Outdated {}
}

fn put_rack(edit state: State, name: Str, list: Str) {
  _ = machines.enroll(edit state, names_in(list))
  state.racks.put(name, Rack { list })
}

test "a survey is outdated once a rack that it rests on changes, or it must know more" {
  var state = State {}
  put_rack(edit state, "r1", "cn[1-2]")
  put_rack(edit state, "r2", "cn[2-3]")
  (names, must_know) = (names_in("cn[1-5]"), names_in("cn[2,4]"))
  found = survey(state, names, must_know)
  expect found.without_jobs == names and found.unknown == ["cn4"]
  expect found.confirm(state, names, names) fails Outdated {}

  state.racks.remove("r2")
  expect found.confirm(state, names, must_know) succeeds
  if each(true, false) { state.racks.remove("r1") } else { put_rack(edit state, "r1", "cn1") }
  expect found.confirm(state, names, must_know) fails Outdated {}
}
