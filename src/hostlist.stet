// Compact lists of machine names, such as "cn[001-004,010],gpu7,@rack[1-2]".

pub const max_names = 100_000
const max_name_bytes = 253  // That's the limit on a host's name.
const max_digits = 18       // Any number of this length fits in an Int.

const name_bytes = ascii_set_where(c => c.is_letter() or c.is_digit() or c is '.' | '_' | '-')

pub type ListError = empty_name | bad_character | bad_brackets | bad_range | long_name | too_many

// What a list names. Each is in lower case, sorted, and without repeats.
pub data Named { machines: List<Text>, racks: List<Text> }

// Fails with a ListError. A name that's written twice counts twice toward `max_names`.
pub fn expand(list: Str) -> Named {
  var named = Named { machines: [], racks: [] }
  for item in split_items(list.lower_ascii()) {
    room = max_names - named.machines.size - named.racks.size
    if item.strip_prefix("@") is some(racks) {
      named.racks.append(expand_item(racks, room))
    } else {
      named.machines.append(expand_item(item, room))
    }
  }

  Named { machines: sorted_set(named.machines), racks: sorted_set(named.racks) }
}

pub fn sorted_set(take names: List<Text>) -> List<Text> {
  names.sort()
  names.dedup()
  names
}

// Splits a list at the commas that are outside brackets.
fn split_items(list: Str) -> List<Text> {
  var items = List<Text>(), start = 0, in_brackets = false
  for at, byte in list.bytes {
    if byte == '[' { in_brackets = true }
    if byte == ']' { in_brackets = false }
    if byte == ',' and not in_brackets {
      items.push(list[start..at].trim())
      start = at + 1
    }
  }

  items.push(list[start..].trim())
  items
}

// Several brackets multiply, so "r[1-2]n[1-3]" has six names.
fn expand_item(item: Str, room: Int) -> List<Text> {
  if item.is_empty() { fail ListError.empty_name }
  if room < 1 { fail ListError.too_many }
  var names: List<Text> = [""], rest = item
  loop {
    (literal, bracket) = rest.cut('[')
    if literal.has(']') { fail ListError.bad_brackets }
    if not literal.bytes.all(c => name_bytes.has(c)) { fail ListError.bad_character }
    names = with_endings(names, [literal])

    opened = bracket else return names
    (ranges, after) = opened.cut(']')
    rest = after else fail ListError.bad_brackets
    names = with_endings(names, expand_ranges(ranges, room / names.size))
  }
}

fn with_endings(names: [Text], endings: [Text]) -> List<Text> {
  var longer = List<Text>()
  for name in names {
    for ending in endings {
      if name.size + ending.size > max_name_bytes { fail ListError.long_name }
      longer.push(name + ending)
    }
  }

  longer
}

// Expands what's between two brackets. A range's first number sets the padding, so "08-10" has "09"
// and "8-10" has "9". One whose last number is padded differently, such as "8-010", is refused.
fn expand_ranges(ranges: Str, room: Int) -> List<Text> {
  var numbers = List<Text>()
  for range in ranges.split(',') {
    (before, after) = range.cut('-')
    (first_digits, last_digits) = (before.trim(), (after else before).trim())
    (first, last) = (parse_number(first_digits), parse_number(last_digits))
    width = first_digits.size
    if last < first or last.zero_pad(width) != last_digits { fail ListError.bad_range }
    if last - first >= room - numbers.size { fail ListError.too_many }
    for number in first..=last { numbers.push(number.zero_pad(width)) }
  }

  numbers
}

fn parse_number(digits: Str) -> Int {
  if digits.size > max_digits { fail ListError.bad_range }
  Int(digits.to_u64() else fail ListError.bad_range)
}
