// Machines, as callers name them and as they're stored. Each gets a number when it's first named,
// and keeps it for good, even once it's no longer known.
import error
import ./blocks { Machine, Range }
import ./hostlist { ListError, Named, are_plain }
import ./notation { is_list, is_plain_name, machines_in, racks_in }
import ./sorted_sets { is_set_of, sorted_set }
import ./state { Rack, State }
import ./validity {
  Machines, are_given_out, are_numbered, has_machine, shows, is_machine_list, is_valid,
  keeps_numbers, stand_for,
}
import ./wire

table reason(problem: ListError) -> error.Sentence {
  :empty_name    => "has an empty name"
  :bad_character => "may only have letters, digits and . _ - in a name"
  :bad_brackets  => "has a bracket without its partner"
  :bad_range     => "has a bad range: write one as [1-4,7] or [008-120]"
  :long_name     => "has a name of over 253 bytes"
  :too_many      => "has more than 100,000 names"
}

pub fn refusal(field: Str, problem: ListError) -> error.Error {
  error.with_field(error.bad_request(reason(problem), code: "bad_list"), field)
}

// Expands the list that a caller sent as `field`, or fails with 400.
pub fn read_list(field: Str, list: Str) -> Named {
  claim succeeds == is_list(list)
  claim if succeeds {
    is_set_of(result.machines, machines_in(list)) and is_set_of(result.racks, racks_in(list))
  }

  hostlist.expand(list) catch problem { fail refusal(field, problem) }
}

// The same, for a list that can't have racks in it.
pub fn read_machines(field: Str, list: Str) -> List<Text> {
  claim succeeds == is_machine_list(list)
  claim if succeeds { is_set_of(result, machines_in(list)) }
  claim if succeeds { are_plain(result) and 1 <= result.size <= hostlist.max_names }

  named = read_list(field, list)
  if not named.racks.is_empty() {
    fail error.with_field(error.bad_request("can't name a rack", code: "bad_list"), field)
  }

  named.machines
}

pub fn of_rack(rack: Rack) -> List<Text> {
  claim every name: Text { result.has(name) == machines_in(rack.list).has(name) }
  claim are_plain(result) and if is_machine_list(rack.list) { result.size > 0 }

  (hostlist.expand(rack.list) catch _ { panic("a stored list expands") }).machines
}

pub fn named_like_racks(state: State, names: [Text]) -> List<Text> {
  names.filter(name => state.racks.has(name))
}

// A list with "r1" in place of "@r1" would leave out the whole rack, and look as if it had worked.
pub fn refuse_bare_racks(state: State, unknown: [Text]) {
  claim succeeds == every name in unknown { not state.racks.contents().has(name) }

  racks = named_like_racks(state, unknown)
  if racks.is_empty() { return }
  fail wire.about_names(
    400,
    "rack_as_machine",
    "These are racks, and not machines. In a notice, put @ before them. In a rack, list their machines.",
    hostlist.compact(racks),
  )
}

// Returns the numbers of these machines, and gives one to each that's new.
pub fn enroll(edit state: State, names: [Text]) -> List<Range> {
  claim keeps_numbers(old state.machines, state.machines)
  claim if succeeds { stand_for(state.machines, result, names) }
  claim if is_valid(old state) and are_plain(names) { is_valid(state) }
  claim every name: Text {
    if state.machines.contents().has(name) {
      (old state).machines.contents().has(name) or names.has(name)
    }
  }

  var numbers = List<Machine>(), new_names = List<Text>()
  spec var done: List<Text> = []
  for at, name in names {
    invariant are_numbers_of(state.machines, numbers, done)
    invariant every given in names[..at] { done.has(given) or new_names.has(given) }

    if state.machines.get(name) is some(number) {
      numbers.push(number)
      spec done = done + [name]
    } else {
      new_names.push(name)
    }
  }

  // This puts cn10 after cn9, so that machines that are used together tend to make one range.
  new_names.sort_by(name => name.size)
  for at, name in new_names {
    // Numbering one more machine leaves the numbers that were found so far as they were.
    invariant are_numbers_of(state.machines, numbers, done + new_names[..at])

    numbers.push(add_machine(edit state, name))
  }

  prove every name in done + new_names { names.has(name) }
  blocks.ranges_of(numbers)
}

spec fn are_numbers_of(machines: Machines, numbers: [Machine], names: [Text]) -> Bool {
  numbers.size == names.size
    and every at, name in names { machines.contents().get(name) == some(numbers[at]) }
}

fn add_machine(edit state: State, name: Str) -> Machine {
  claim keeps_numbers(old state.machines, state.machines)
  claim if succeeds { state.machines.row(name) == some(result) }
  claim if is_valid(old state) and is_plain_name(name) { is_valid(state) }

  number = Machine.of(state.machines.size()) else fail error.conflict(
    "the service can't know more than a million machines",
    code: "too_many_machines",
  )
  state.machines.insert(name, number)
  prove if is_valid(old state) and is_plain_name(name) { is_valid(state) } by {
    validity.stays_valid(old state, state)
  }

  number
}

// Returns the machines' names, sorted.
pub fn names_of(state: State, ranges: [Range]) -> List<Text> {
  claim every name: Text {
    result.has(name) == has_machine(state.machines, ranges, name)
  }

  var names = List<Text>()
  for at, range in ranges {
    invariant every name: Text {
      names.has(name) == has_machine(state.machines, ranges[..at], name)
    }

    names.append(names_in(state, range))
  }

  sorted_set(names)
}

fn names_in(state: State, range: Range) -> List<Text> {
  claim every name in result {
    state.machines.row(name) is some(number) and range.first <= number <= range.last
  }

  claim every name: Text {
    if state.machines.row(name) is some(number) and range.first <= number <= range.last {
      result.has(name)
    }
  }

  state.machines.all_by(it => it.number).from(range.first).through(range.last).keys()
}

pub fn list_of(state: State, ranges: [Range]) -> Text {
  claim if are_numbered(state.machines)
      and are_given_out(state.machines, ranges)
      and ranges.size > 0 {
    shows(state.machines, result, ranges)
  }

  names = names_of(state, ranges)
  prove if are_given_out(state.machines, ranges) and ranges.size > 0 { names.size > 0 } by {
    prove blocks.includes(ranges, ranges[0].first)
  }

  hostlist.compact(names)
}
