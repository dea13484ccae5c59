// What a compact list of names means. Only claims use this, and it shares no code with hostlist.

pub spec fn is_name_byte(c: u8) -> Bool {
  'a' <= c <= 'z' or 'A' <= c <= 'Z' or '0' <= c <= '9' or c == '.' or c == '_' or c == '-'
}

// A name as it's stored and shown.
pub spec fn is_plain_name(name: [u8]) -> Bool {
  1 <= name.size <= 253 and every c in name { is_name_byte(c) and not 'A' <= c <= 'Z' }
}

// A range is what's between commas inside brackets, such as "008-120" or "7".

pub spec fn is_number(digits: [u8]) -> Bool {
  1 <= digits.size <= 18 and every c in digits { '0' <= c <= '9' }
}

pub spec fn value(digits: [u8]) -> Int { value_of_digits(digits, 10) }

pub spec fn first_of(range: [u8]) -> [u8] { range.cut('-').0.trim() }

pub spec fn last_of(range: [u8]) -> [u8] { (range.cut('-').1 else range.cut('-').0).trim() }

pub spec fn is_range(range: [u8]) -> Bool {
  opaque

  (first, last) = (first_of(range), last_of(range))
  is_number(first)
    and is_number(last)
    and value(first) <= value(last)
    and zero_padded(value(last), first.size) == last
}

// The numbers from `first` through `last`, each with at least `width` digits.
pub spec fn counted(first: Int, last: Int, width: Int) -> List<List<u8>> {
  range_list(first, last + 1).map(number => zero_padded(number, width))
}

pub spec fn numbers_in(range: [u8]) -> List<List<u8>> {
  opaque

  counted(value(first_of(range)), value(last_of(range)), first_of(range).size)
}

pub spec fn is_bracket(ranges: [u8]) -> Bool {
  every range in ranges.parts(',') { is_range(range) }
}

pub spec fn bracketed(ranges: [u8]) -> List<List<u8>> {
  ranges.parts(',').flat_map(range => numbers_in(range))
}

// A pattern is plain text with any number of brackets in it, such as "r[1-2]n[1-8].ib".

// Each of the heads, followed by each of the tails.
pub spec fn joined(heads: [[u8]], tails: [[u8]]) -> List<List<u8>> {
  opaque

  heads.flat_map(head => tails.map(tail => head + tail))
}

pub spec fn is_pattern(pattern: [u8]) -> Bool {
  decreases pattern.size

  (literal, bracket) = pattern.cut('[')
  if not every c in literal { is_name_byte(c) } { return false }
  opened = bracket else return true
  (ranges, after) = opened.cut(']')
  rest = after else return false
  is_bracket(ranges) and is_pattern(rest)
}

pub spec fn spelled(pattern: [u8]) -> List<List<u8>> {
  decreases pattern.size

  (literal, bracket) = pattern.cut('[')
  opened = bracket else return [literal]
  (ranges, after) = opened.cut(']')
  rest = after else return []
  joined(joined([literal], bracketed(ranges)), spelled(rest))
}

// A list is items with commas between them. An item is a pattern, with an @ in front if it's racks.

// The last bracket in the text is an opening one.
pub spec fn is_open(text: [u8]) -> Bool {
  decreases text.size

  c = text.last() else return false
  c == '[' or (c != ']' and is_open(text[..text.size - 1]))
}

// What's between the commas that are outside brackets.
pub spec fn pieces(text: [u8]) -> List<List<u8>> {
  decreases text.size
  claim result.size > 0

  c = text.last() else return [[]]
  earlier = pieces(text[..text.size - 1])
  if c == ',' and not is_open(text) { return earlier + [[]] }
  earlier[..earlier.size - 1] + [earlier[earlier.size - 1] + [c]]
}

pub spec fn items_of(list: [u8]) -> List<List<u8>> {
  opaque

  pieces(list.map(c => c.lower_ascii())).map(piece => piece.trim())
}

pub spec fn is_racks(item: [u8]) -> Bool { item.size > 0 and item[0] == '@' }

pub spec fn is_item(item: [u8]) -> Bool {
  opaque

  pattern = if is_racks(item) { item[1..] } else { item }
  pattern.size > 0 and is_pattern(pattern) and every name in spelled(pattern) { name.size <= 253 }
}

pub spec fn item_machines(item: [u8]) -> List<List<u8>> {
  if is_racks(item) { [] } else { spelled(item) }
}

pub spec fn item_racks(item: [u8]) -> List<List<u8>> {
  if is_racks(item) { spelled(item[1..]) } else { [] }
}

// The machines that a list names, in the order written, and with any repeats.
pub spec fn machines_in(list: [u8]) -> List<List<u8>> {
  opaque

  items_of(list).flat_map(item => item_machines(item))
}

pub spec fn racks_in(list: [u8]) -> List<List<u8>> {
  opaque

  items_of(list).flat_map(item => item_racks(item))
}

pub spec fn is_list(list: [u8]) -> Bool {
  opaque

  (every item in items_of(list) { is_item(item) })
    and machines_in(list).size + racks_in(list).size <= 100_000
}
