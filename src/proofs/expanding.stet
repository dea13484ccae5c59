part of hostlist

proof fn joined_one_more(heads: [[u8]], head: [u8], tails: [[u8]]) {
  claim joined(heads + [head], tails) == joined(heads, tails) + tails.map(tail => head + tail)
}

proof fn joined_size(heads: [[u8]], tails: [[u8]]) {
  claim joined(heads, tails).size == heads.size * tails.size
  decreases heads.size

  if heads.last() is some(head) { joined_size(heads[..heads.size - 1], tails) }
}

proof fn joined_members(heads: [[u8]], tails: [[u8]]) {
  claim every head in heads {
    every tail in tails { joined(heads, tails).has(head + tail) }
  }

  claim every name in joined(heads, tails) {
    any head in heads {
      any tail in tails { name == head + tail }
    }
  }
}

proof fn prefixed_joined(head: [u8], middles: [[u8]], tails: [[u8]]) {
  claim joined(middles, tails).map(tail => head + tail)
    == joined(middles.map(middle => head + middle), tails)
  decreases middles.size

  if middles.last() is some(middle) {
    earlier = middles[..middles.size - 1]
    prefixed_joined(head, earlier, tails)
    joined_one_more(earlier.map(other => head + other), head + middle, tails)
  }
}

proof fn joined_regroups(heads: [[u8]], middles: [[u8]], tails: [[u8]]) {
  claim joined(heads, joined(middles, tails)) == joined(joined(heads, middles), tails)
  decreases heads.size

  if heads.last() is some(head) {
    earlier = heads[..heads.size - 1]
    joined_regroups(earlier, middles, tails)
    prefixed_joined(head, middles, tails)
  }
}

spec fn are_short(names: [[u8]]) -> Bool {
  every name in names { name.size <= max_name_bytes }
}

spec fn fits(names: [[u8]], room: Int) -> Bool { names.size <= room and are_short(names) }

proof fn heads_fit(heads: [[u8]], tails: [[u8]], room: Int) {
  require tails.size > 0, fits(joined(heads, tails), room)
  claim fits(heads, room)

  joined_size(heads, tails)
}

proof fn bracket_has_numbers(ranges: [u8]) {
  require is_bracket(ranges)
  claim bracketed(ranges).size > 0
}

proof fn pattern_has_names(pattern: [u8]) {
  require is_pattern(pattern)
  claim spelled(pattern).size > 0
  decreases pattern.size

  if pattern.cut('[').1 is some(opened) and opened.cut(']').1 is some(rest) {
    pattern_has_names(rest)
    bracket_has_numbers(opened.cut(']').0)
  }
}

// Expanding `rest` after each of `names` would keep within the limits.
spec fn can_finish(names: [[u8]], rest: [u8], room: Int) -> Bool {
  opaque

  is_pattern(rest) and fits(joined(names, spelled(rest)), room)
}

proof fn next_bracket(
  names: [[u8]],
  pattern: [u8],
  literal: [u8],
  ranges: [u8],
  rest: [u8],
  room: Int,
) {
  require names.size > 0, literal == pattern.cut('[').0
  require pattern.cut('[').1 is some(opened)
    and opened.cut(']').0 == ranges
    and opened.cut(']').1 == some(rest)

  spec started = joined(names, [literal])
  spec longer = joined(started, bracketed(ranges))
  claim joined(names, spelled(pattern)) == joined(longer, spelled(rest))
  claim can_finish(names, pattern, room)
    == ((every c in literal { is_name_byte(c) })
      and is_bracket(ranges)
      and can_finish(longer, rest, room))
  claim if can_finish(names, pattern, room) {
    are_short(started) and are_short(longer) and bracketed(ranges).size <= room / names.size
  }

  joined_regroups(names, joined([literal], bracketed(ranges)), spelled(rest))
  if can_finish(names, pattern, room) {
    pattern_has_names(rest)
    bracket_has_numbers(ranges)
    heads_fit(longer, spelled(rest), room)
    heads_fit(started, bracketed(ranges), room)
    joined_size(names, [literal])
  }
}

// A `flat_map` of the first items is no longer than that of them all.
proof fn first_pieces(all: [[u8]], count: Int, f: fn([u8]) -> List<List<u8>>) {
  require 0 <= count < all.size
  claim all[..count + 1].flat_map(f) == all[..count].flat_map(f) + f(all[count])
  claim all[..count + 1].flat_map(f).size <= all.flat_map(f).size
}

// All that `expand_item` needs to know of one pass.
proof fn next_part(names: [[u8]], pattern: [u8], room: Int) {
  require names.size > 0

  spec literal = pattern.cut('[').0
  spec started = joined(names, [literal])
  claim if can_finish(names, pattern, room) {
    are_short(started) and every c in literal { is_name_byte(c) }
  }

  claim if pattern.cut('[').1 is some(opened) {
    ranges = opened.cut(']').0
    longer = joined(started, bracketed(ranges))
    if opened.cut(']').1 is some(rest) {
      joined(names, spelled(pattern)) == joined(longer, spelled(rest))
        and can_finish(names, pattern, room)
          == ((every c in literal { is_name_byte(c) })
            and is_bracket(ranges)
            and can_finish(longer, rest, room))
        and if can_finish(names, pattern, room) {
          are_short(longer) and bracketed(ranges).size <= room / names.size
        }
    } else {
      not can_finish(names, pattern, room)
    }
  } else {
    joined(names, spelled(pattern)) == started
      and can_finish(names, pattern, room)
        == ((every c in literal { is_name_byte(c) }) and fits(started, room))
  }

  if pattern.cut('[').1 is some(opened) {
    if opened.cut(']').1 is some(rest) {
      next_bracket(names, pattern, literal, opened.cut(']').0, rest, room)
    }
  }
}

proof fn digits_are_bounded(digits: [u8]) {
  require every c in digits { '0' <= c <= '9' }
  claim value(digits) < pow10(digits.size)
  decreases digits.size

  if digits.size > 0 { digits_are_bounded(digits[..digits.size - 1]) }
}

proof fn number_is_small(digits: [u8]) {
  require is_number(digits)
  claim value(digits) < 1_000_000_000_000_000_000
}

// Every name that a list has is one that can be compacted.

spec fn is_lower(text: [u8]) -> Bool {
  every c in text { not 'A' <= c <= 'Z' }
}

proof fn pieces_are_lower(text: [u8]) {
  require is_lower(text)
  claim every piece in pieces(text) { is_lower(piece) }
  decreases text.size

  if text.size > 0 { pieces_are_lower(text[..text.size - 1]) }
}

proof fn items_are_lower(list: [u8]) {
  claim every item in items_of(list) { is_lower(item) }

  pieces_are_lower(list.map(c => c.lower_ascii()))
}

proof fn bracket_has_digits(ranges: [u8]) {
  claim every digits in bracketed(ranges) { digits.size > 0 and is_plain_text(digits) }

  prove every range in ranges.parts(',') {
    every digits in numbers_in(range) { digits.size > 0 and is_plain_text(digits) }
  }
}

proof fn joined_is_plain(heads: [[u8]], tails: [[u8]]) {
  require every head in heads { is_plain_text(head) }
  require every tail in tails { is_plain_text(tail) }
  claim every name in joined(heads, tails) { is_plain_text(name) }
  claim if (every head in heads { head.size > 0 }) or (every tail in tails { tail.size > 0 }) {
    every name in joined(heads, tails) { name.size > 0 }
  }

  joined_members(heads, tails)
}

proof fn spelled_is_plain(pattern: [u8]) {
  require is_pattern(pattern), is_lower(pattern)
  claim every name in spelled(pattern) {
    is_plain_text(name) and (name.size > 0 or pattern.size == 0)
  }

  decreases pattern.size

  (literal, bracket) = pattern.cut('[')
  prove is_plain_text(literal)
  if bracket is some(opened) and opened.cut(']').1 is some(rest) {
    numbers = bracketed(opened.cut(']').0)
    spelled_is_plain(rest)
    bracket_has_digits(opened.cut(']').0)
    joined_is_plain(joined([literal], numbers), spelled(rest))
  }
}

proof fn listed_names_are_plain(list: [u8]) {
  require every item in items_of(list) { is_item(item) }
  claim every name in machines_in(list) { is_plain_name(name) }
  claim every name in racks_in(list) { is_plain_name(name) }

  items_are_lower(list)
  prove every item in items_of(list) {
    (every name in item_machines(item) { is_plain_name(name) })
      and every name in item_racks(item) { is_plain_name(name) }
  } by {
    spelled_is_plain(if is_racks(item) { item[1..] } else { item })
  }
}
