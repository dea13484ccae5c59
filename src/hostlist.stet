// Compact lists of machine names, such as "cn[001-004,010],gpu7,@rack[1-2]".

pub const max_names = 100_000
const max_name_bytes = 253  // That's the limit on a host's name.
const max_digits = 18       // Any number of this length fits in an Int.

const name_bytes = ascii_set_where(c => c.is_letter() or c.is_digit() or c is '.' | '_' | '-')

pub type ListError = empty_name | bad_character | bad_brackets | bad_range | long_name | too_many

// What a list names. Each is in lower case, sorted, and without repeats.
pub data Named { machines: List<Text>, racks: List<Text> }

// Fails with a ListError. A name that's written twice counts twice toward `max_names`.
pub fn expand(list: Str) -> Named {
  var named = Named { machines: [], racks: [] }
  for item in split_items(list.lower_ascii()) {
    room = max_names - named.machines.size - named.racks.size
    if item.strip_prefix("@") is some(racks) {
      named.racks.append(expand_item(racks, room))
    } else {
      named.machines.append(expand_item(item, room))
    }
  }

  Named { machines: sorted_set(named.machines), racks: sorted_set(named.racks) }
}

pub fn sorted_set(take names: List<Text>) -> List<Text> {
  names.sort()
  names.dedup()
  names
}

pub fn is_name(text: Str) -> Bool {
  1 <= text.size <= max_name_bytes and text.bytes.all(c => name_bytes.has(c))
}

// Splits a list at the commas that are outside brackets.
fn split_items(list: Str) -> List<Text> {
  var items = List<Text>(), start = 0, in_brackets = false
  for at, byte in list.bytes {
    if byte == '[' { in_brackets = true }
    if byte == ']' { in_brackets = false }
    if byte == ',' and not in_brackets {
      items.push(list[start..at].trim())
      start = at + 1
    }
  }

  items.push(list[start..].trim())
  items
}

// Several brackets multiply, so "r[1-2]n[1-3]" has six names.
fn expand_item(item: Str, room: Int) -> List<Text> {
  if item.is_empty() { fail ListError.empty_name }
  if room < 1 { fail ListError.too_many }
  var names: List<Text> = [""], rest = item
  loop {
    (literal, bracket) = rest.cut('[')
    if literal.has(']') { fail ListError.bad_brackets }
    if not literal.bytes.all(c => name_bytes.has(c)) { fail ListError.bad_character }
    names = with_endings(names, [literal])

    opened = bracket else return names
    (ranges, after) = opened.cut(']')
    rest = after else fail ListError.bad_brackets
    names = with_endings(names, expand_ranges(ranges, room / names.size))
  }
}

fn with_endings(names: [Text], endings: [Text]) -> List<Text> {
  var longer = List<Text>()
  for name in names {
    for ending in endings {
      if name.size + ending.size > max_name_bytes { fail ListError.long_name }
      longer.push(name + ending)
    }
  }

  longer
}

// Expands what's between two brackets. A range's first number sets the padding, so "08-10" has "09"
// and "8-10" has "9". One whose last number is padded differently, such as "8-010", is refused.
fn expand_ranges(ranges: Str, room: Int) -> List<Text> {
  var numbers = List<Text>()
  for range in ranges.split(',') {
    (before, after) = range.cut('-')
    (first_digits, last_digits) = (before.trim(), (after else before).trim())
    (first, last) = (parse_number(first_digits), parse_number(last_digits))
    width = first_digits.size
    if last < first or last.zero_pad(width) != last_digits { fail ListError.bad_range }
    if last - first >= room - numbers.size { fail ListError.too_many }
    for number in first..=last { numbers.push(number.zero_pad(width)) }
  }

  numbers
}

fn parse_number(digits: Str) -> Int {
  if digits.size > max_digits { fail ListError.bad_range }
  Int(digits.to_u64() else fail ListError.bad_range)
}

// Returns a short list that expands to exactly `names`, which have to be as `expand` gives them. If
// there are none, it's empty.
pub fn compact(names: [Text]) -> Text {
  claim expands_to(result, names)

  list = propose_list(names)
  if not expands_to(list, names) { panic("a compacted list doesn't expand to its names") }
  list
}

fn expands_to(list: Str, names: [Text]) -> Bool {
  if list.is_empty() { return names.is_empty() }
  named = expand(list) catch _ { return false }
  named.machines == names and named.racks.is_empty()
}

// A name that's cut around its last number. If it has none, it's all prefix.
data Parts { prefix: Str, digits: Str, suffix: Str }

fn cut_at_number(name: Str) -> Parts {
  last = name.bytes.find_last_where(c => c.is_digit())
    else return Parts { prefix: name, digits: "", suffix: "" }
  var first = last
  while first > 0 and name[first - 1].is_digit() and last - first + 1 < max_digits { first -= 1 }
  Parts { prefix: name[..first], digits: name[first..last + 1], suffix: name[last + 1..] }
}

fn propose_list(names: [Text]) -> Text {
  var parts = names.map(name => cut_at_number(name)), items = List<Text>()
  parts.sort_by(name => (name.prefix, name.suffix, name.digits.size, name.digits))
  for family in parts.chunks_by(name => (name.prefix, name.suffix, name.digits.is_empty())) {
    Parts { prefix, digits, suffix } = family[0]
    numbers = if family.size == 1 { "{digits}" } else { "[{compact_ranges(family)}]" }
    items.push("{prefix}{numbers}{suffix}")
  }

  items.join(",")
}

fn compact_ranges(family: [Parts]) -> Text {
  var ranges = List<Text>(), start = 0
  for at, name in family {
    first = family[start].digits
    if family.get(at + 1) is some(next) and next.digits == successor(name.digits) { continue }
    ranges.push(if at == start { "{first}" } else { "{first}-{name.digits}" })
    start = at + 1
  }

  ranges.join(",")
}

// The next number with the same padding: "09" gives "10", and "99" gives "100".
fn successor(digits: Str) -> Text {
  number = digits.to_int() else panic("these are at most 18 digits")
  (number + 1).zero_pad(digits.size)
}
