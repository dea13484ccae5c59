// Machines, as callers name them and as they're stored. Each gets a number when it's first named,
// and keeps it for good.
import error
import ./blocks { Machine, Range }
import ./hostlist { ListError, Named }
import ./state { State }

table reason(problem: ListError) -> error.Sentence {
  :empty_name    => "has an empty name"
  :bad_character => "may only have letters, digits and . _ - in a name"
  :bad_brackets  => "has a bracket without its partner"
  :bad_range     => "has a bad range: write one as [1-4,7] or [008-120]"
  :long_name     => "has a name of over 253 bytes"
  :too_many      => "has more than 100,000 names"
}

pub fn refusal(field: Str, problem: ListError) -> error.Error {
  error.with_field(error.bad_request(reason(problem), code: "bad_list"), field)
}

// Expands the list that a caller sent as `field`, or fails with 400.
pub fn read_list(field: Str, list: Str) -> Named {
  hostlist.expand(list) catch problem { fail refusal(field, problem) }
}

// The same, for a list that can't have racks in it.
pub fn read_machines(field: Str, list: Str) -> List<Text> {
  named = read_list(field, list)
  if not named.racks.is_empty() {
    fail error.with_field(error.bad_request("can't name a rack", code: "bad_list"), field)
  }

  named.machines
}

// Returns the numbers of these machines, and gives one to each that's new.
pub fn enroll(edit state: State, names: [Text]) -> List<Range> {
  var numbers = List<Machine>(), new_names = List<Text>()
  for name in names {
    if state.machines.get(name) is some(number) {
      numbers.push(number)
    } else {
      new_names.push(name)
    }
  }

  // This puts cn10 after cn9, so that machines that are used together tend to make one range.
  new_names.sort_by(name => name.size)
  for name in new_names {
    number = Machine.of(state.machines.size()) else fail error.conflict(
      "the service can't know more than a million machines",
      code: "too_many_machines",
    )
    state.machines.insert(name, number)
    numbers.push(number)
  }

  blocks.ranges_of(numbers)
}

// Returns the machines' names, sorted.
pub fn names_of(state: State, ranges: [Range]) -> List<Text> {
  var names = List<Text>()
  for range in ranges {
    names.append(
      state.machines.all_by(it => it.number).from(range.first).through(range.last).keys()
    )
  }

  hostlist.sorted_set(names)
}

pub fn list_of(state: State, ranges: [Range]) -> Text { hostlist.compact(names_of(state, ranges)) }
