// Compact lists of machine names, such as "cn[001-004,010],gpu7,@rack[1-2]".
import ./notation {
  bracketed, counted, first_of, is_bracket, is_item, is_list, is_name_byte, is_number, is_open,
  is_pattern, is_plain_name, is_racks, is_range, item_machines, item_racks, items_of, joined,
  last_of, machines_in, numbers_in, pieces, racks_in, spelled, value,
}
import ./sorted_sets { is_set_of, sorted_set }

part proofs/compacting, proofs/expanding

pub const max_names = 100_000
const max_name_bytes = 253  // That's the limit on a host's name.
const max_digits = 18       // Any number of this length fits in an Int.

const name_bytes = ascii_set_where(c => c.is_letter() or c.is_digit() or c is '.' | '_' | '-')

pub type ListError = empty_name | bad_character | bad_brackets | bad_range | long_name | too_many

// What a list names. Each is in lower case, sorted, and without repeats.
pub type Named { pub readonly machines: List<Text>, pub readonly racks: List<Text> }
  claim are_plain(@machines) and are_plain(@racks)
  claim 1 <= @machines.size + @racks.size <= max_names

// Fails with a ListError. A name that's written twice counts twice toward `max_names`.
pub fn expand(list: Str) -> Named {
  claim never panics
  claim terminates
  claim succeeds == is_list(list)
  claim if succeeds { is_set_of(result.machines, machines_in(list)) }
  claim if succeeds { is_set_of(result.racks, racks_in(list)) }

  var machines = List<Text>(), racks = List<Text>()
  items = split_items(list.lower_ascii())
  prove items == items_of(list)
  prove items.size > 0
  for at, item in items {
    invariant every done in items[..at] { is_item(done) }
    invariant machines == items_of(list)[..at].flat_map(done => item_machines(done))
    invariant racks == items_of(list)[..at].flat_map(done => item_racks(done))
    invariant machines.size + racks.size <= max_names
    invariant at == 0 or machines.size + racks.size > 0

    proof first_pieces(items_of(list), at, done => item_machines(done))
    proof first_pieces(items_of(list), at, done => item_racks(done))
    room = max_names - machines.size - racks.size
    if item.strip_prefix("@") is some(pattern) {
      racks.append(expand_item(pattern, room))
    } else {
      machines.append(expand_item(item, room))
    }
  }

  proof listed_names_are_plain(list)
  Named { machines: sorted_set(machines), racks: sorted_set(racks) }
}

pub fn is_name(text: Str) -> Bool {
  1 <= text.size <= max_name_bytes and text.bytes.all(c => name_bytes.has(c))
}

// Splits a list at the commas that are outside brackets.
fn split_items(list: Str) -> List<Text> {
  claim result == pieces(list).map(piece => piece.trim())

  var items = List<Text>(), start = 0, in_brackets = false
  spec var done: List<List<u8>> = []
  for at, byte in list.bytes {
    invariant start <= at and in_brackets == is_open(list.bytes[..at])
    invariant pieces(list.bytes[..at]) == done + [list.bytes[start..at]]
    invariant items == done.map(piece => piece.trim())

    if byte == '[' { in_brackets = true }
    if byte == ']' { in_brackets = false }
    if byte == ',' and not in_brackets {
      items.push(list[start..at].trim())
      spec done = done + [list.bytes[start..at]]
      start = at + 1
    }
  }

  items.push(list[start..].trim())
  items
}

// Several brackets multiply, so "r[1-2]n[1-3]" has six names.
fn expand_item(item: Str, room: Int) -> List<Text> {
  claim never panics
  claim succeeds == (item.size > 0 and is_pattern(item) and fits(spelled(item), room))
  claim if succeeds { result == spelled(item) and result.size > 0 }

  prove if is_pattern(item) { spelled(item).size > 0 } by { pattern_has_names(item) }
  if item.is_empty() { fail ListError.empty_name }
  if room < 1 { fail ListError.too_many }
  var names: List<Text> = [""], rest = item
  loop {
    invariant 1 <= names.size <= room
    invariant joined(names, spelled(rest)) == spelled(item)
    invariant can_finish(names, rest, room) == (is_pattern(item) and fits(spelled(item), room))

    (literal, bracket) = rest.cut('[')
    proof next_part(names, rest, room)
    if literal.has(']') { fail ListError.bad_brackets }
    if not literal.bytes.all(c => name_bytes.has(c)) { fail ListError.bad_character }
    names = with_endings(names, [literal])

    opened = bracket else return names
    (ranges, after) = opened.cut(']')
    rest = after else fail ListError.bad_brackets
    names = with_endings(names, expand_ranges(ranges, room / names.size))
  }
}

fn with_endings(names: [Text], endings: [Text]) -> List<Text> {
  claim succeeds == are_short(joined(names, endings))
  claim if succeeds {
    result == joined(names, endings) and result.size == names.size * endings.size
  }

  proof joined_members(names, endings)
  var longer = List<Text>()
  for i, name in names {
    invariant longer == joined(names[..i], endings) and are_short(longer)

    for j, ending in endings {
      invariant longer
        == joined(names[..i], endings) + endings[..j].map(tail => name.bytes + tail.bytes)

      if name.size + ending.size > max_name_bytes { fail ListError.long_name }
      longer.push(name + ending)
    }
  }

  longer
}

// Expands what's between two brackets. A range's first number sets the padding, so "08-10" has "09"
// and "8-10" has "9". One whose last number is padded differently, such as "8-010", is refused.
fn expand_ranges(ranges: Str, room: Int) -> List<Text> {
  proved require room >= 0
  claim succeeds == (is_bracket(ranges) and bracketed(ranges).size <= room)
  claim if succeeds { result == bracketed(ranges) and result.size > 0 }

  var numbers = List<Text>()
  spec all = ranges.bytes.parts(',')
  spec var at = 0
  for range in ranges.split(',') {
    invariant 0 <= at <= all.size and _rest.remaining() == all[at..]
    invariant numbers == all[..at].flat_map(done => numbers_in(done)) and numbers.size <= room

    add_range(edit numbers, range, room)
    spec at += 1
  }

  numbers
}

fn add_range(edit numbers: List<Text>, range: Str, room: Int) {
  claim succeeds == (is_range(range) and old numbers.size + numbers_in(range).size <= room)
  claim if succeeds { numbers == old numbers + numbers_in(range) }

  (before, after) = range.cut('-')
  (first_digits, last_digits) = (before.trim(), (after else before).trim())
  prove first_digits == first_of(range) and last_digits == last_of(range)
  (first, last) = (parse_number(first_digits), parse_number(last_digits))
  width = first_digits.size
  if last < first or last.zero_pad(width) != last_digits { fail ListError.bad_range }
  if last - first >= room - numbers.size { fail ListError.too_many }
  for number in first..last + 1 {
    invariant numbers == old numbers + counted(first, number - 1, width)

    numbers.push(number.zero_pad(width))
  }
}

fn parse_number(digits: Str) -> Int {
  claim succeeds == is_number(digits)
  claim if succeeds {
    result == value(digits) and 0 <= result < 1_000_000_000_000_000_000
  }

  if digits.size > max_digits { fail ListError.bad_range }
  Int(digits.to_u64() else fail ListError.bad_range)
}

pub spec fn are_plain(names: [Text]) -> Bool {
  every name in names { is_plain_name(name) }
}

// The list is well formed, has no racks, and names just these machines.
pub spec fn is_list_of(list: [u8], names: [Text]) -> Bool {
  (is_list(list) or names.size > max_names)
    and racks_in(list).size == 0
    and (every name in names { machines_in(list).has(name) })
    and every name in machines_in(list) {
      any given in names { given == name }
    }
}

// Returns a short list that expands to exactly `names`. If there are none, it's empty.
pub fn compact(names: [Text]) -> Text {
  claim never panics
  claim terminates
  claim if names.size > 0 and are_plain(names) { is_list_of(result, names) }

  var parts = names.map(name => cut_at_number(name)), items = List<Text>()
  parts.sort_by(name => (name.prefix, name.suffix, name.digits.size, name.digits))
  prove every name in parts { name.is_cut() }

  families = parts.chunks_by(name => (name.prefix, name.suffix, name.digits.is_empty()))
  for family in families { items.push(write_family(family)) }

  prove identical(families.flat_map(family => family), parts)
  prove if names.size > 0 and are_plain(names) { is_list_of(items.join(","), names) } by {
    list_is_written(names, parts, families, items)
  }

  items.join(",")
}

// The spec's rule, on the two functions together.
pub proof fn compacted_list_expands(names: [Text]) {
  require 1 <= names.size <= max_names, are_plain(names)
  require every j in 0..names.size {
    every i in 0..j { names[i] < names[j] }
  }

  claim if compact(names) returns list {
    expand(list) succeeds and expand(list).machines == names and expand(list).racks.is_empty()
  }

  if compact(names) returns list {
    if expand(list) returns named {
      same_members_sorted(named.machines, names, (a, b) => a < b)
      prove named.racks.size == 0
    }
  }
}

// A name that's cut around its last number. If it has none, it's all prefix.
data Parts { prefix: Str, digits: Str, suffix: Str }

fn cut_at_number(name: Str) -> Parts {
  claim result.whole() == name and result.is_cut()

  last = name.bytes.find_last_where(c => c.is_digit())
    else return Parts { prefix: name, digits: "", suffix: "" }
  var first = last
  while first > 0 and name[first - 1].is_digit() and last - first + 1 < max_digits { first -= 1 }
  Parts { prefix: name[..first], digits: name[first..last + 1], suffix: name[last + 1..] }
}

// Writes names that differ only in their numbers as one item.
fn write_family(family: [Parts]) -> Text {
  proved require is_family(family)
  claim if are_plain_parts(family) { is_written(result, family) }

  Parts { prefix, digits, suffix } = family[0]
  if family.size == 1 or digits.is_empty() {
    prove if are_plain_parts(family) { is_written(family[0].whole(), family) } by {
      name_is_written(family)
    }

    return "{prefix}{digits}{suffix}"
  }

  ranges = compact_ranges(family)
  prove if are_plain_parts(family) {
    is_written(prefix.bytes + ['['] + ranges.bytes + [']'] + suffix.bytes, family)
  } by {
    bracket_is_written(family, ranges)
  }

  "{prefix}[{ranges}]{suffix}"
}

fn compact_ranges(family: [Parts]) -> Text {
  proved require family.size > 0, every name in family { is_number(name.digits) }
  claim are_ranges_of(result, digits_of(family))

  var ranges = List<Text>(), start = 0
  spec all = digits_of(family)
  proof run_starts(all[0])
  for at, name in family {
    invariant at < family.size or start == at
    invariant ranges.flat_map(range => numbers_in(range)) == all[..start]
    invariant at == family.size or is_run(all[start..at + 1])

    first = family[start].digits
    if family.get(at + 1) is some(next) and next.digits == successor(name.digits) {
      proof run_grows(all[start..at + 1], next.digits)
      continue
    }

    range = if at == start { "{first}" } else { "{first}-{name.digits}" }
    proof run_is_range(all[start..at + 1], range)
    ranges.push(range)
    start = at + 1
  }

  proof ranges_are_written(ranges)
  ranges.join(",")
}

// The next number with the same padding: "09" gives "10", and "99" gives "100".
fn successor(digits: Str) -> Text {
  proved require is_number(digits)
  claim result == zero_padded(value(digits) + 1, digits.size)

  proof number_is_small(digits)
  number = digits.to_int() else panic("these are at most 18 digits")
  (number + 1).zero_pad(digits.size)
}
