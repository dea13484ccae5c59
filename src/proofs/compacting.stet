part of hostlist

// Numbers and their padding.

proof fn same_digits(a: [u8], b: [u8]) {
  require a.size == b.size, value(a) == value(b)
  require every c in a { '0' <= c <= '9' }
  require every c in b { '0' <= c <= '9' }
  claim a == b
  decreases a.size

  if a.size > 0 { same_digits(a[..a.size - 1], b[..b.size - 1]) }
}

proof fn decimal_grows(a: Int, b: Int) {
  require 0 <= a <= b
  claim decimal(a).size <= decimal(b).size
  decreases a

  if a >= 10 { decimal_grows(a / 10, b / 10) }
}

proof fn padded_reads_back(number: Int, width: Int) {
  require 0 <= number
  claim value(zero_padded(number, width)) == number
  claim every c in zero_padded(number, width) { '0' <= c <= '9' }
}

proof fn number_is_padded(digits: [u8]) {
  require is_number(digits)
  claim zero_padded(value(digits), digits.size) == digits

  digits_are_bounded(digits)
  same_digits(zero_padded(value(digits), digits.size), digits)
}

// Consecutive numbers, all padded as the first is.
spec fn is_run(numbers: [[u8]]) -> Bool {
  opaque

  numbers.size > 0 and every at, digits in numbers {
    is_number(digits) and digits == zero_padded(value(numbers[0]) + at, numbers[0].size)
  }
}

proof fn run_starts(digits: [u8]) {
  require is_number(digits)
  claim is_run([digits])

  number_is_padded(digits)
}

proof fn run_grows(run: [[u8]], next: [u8]) {
  require run.size > 0, is_run(run), is_number(next)
  require next == zero_padded(value(run[run.size - 1]) + 1, run[run.size - 1].size)
  claim is_run(run + [next])

  last = value(run[0]) + run.size - 1
  padded_reads_back(last, run[0].size)
  decimal_grows(last, last + 1)
}

// Ranges.

spec fn is_written_range(range: [u8]) -> Bool {
  is_range(range) and every c in range { '0' <= c <= '9' or c == '-' }
}

proof fn number_is_trimmed(digits: [u8]) {
  require is_number(digits)
  claim digits.trim() == digits and not digits.has('-')
}

proof fn run_is_range(run: [[u8]], range: [u8]) {
  require run.size > 0, is_run(run)
  require range == if run.size == 1 { run[0] } else { run[0] + ['-'] + run[run.size - 1] }
  claim is_written_range(range) and numbers_in(range) == run

  (first, last) = (run[0], run[run.size - 1])
  number_is_trimmed(first)
  padded_reads_back(value(first) + run.size - 1, first.size)
  prove counted(value(first), value(last), first.size) == run
}

spec fn are_ranges_of(ranges: [u8], numbers: [[u8]]) -> Bool {
  is_bracket(ranges)
    and bracketed(ranges) == numbers
    and every c in ranges { '0' <= c <= '9' or c == '-' or c == ',' }
}

proof fn ranges_split_back(ranges: [[u8]]) {
  require ranges.size > 0, every range in ranges { is_written_range(range) }
  claim ranges.join(",").parts(',') == ranges
  claim every c in ranges.join(",") { '0' <= c <= '9' or c == '-' or c == ',' }
  decreases ranges.size

  if ranges.size > 1 { ranges_split_back(ranges[..ranges.size - 1]) }
}

proof fn ranges_are_written(ranges: [[u8]]) {
  require ranges.size > 0, every range in ranges { is_written_range(range) }
  claim are_ranges_of(ranges.join(","), ranges.flat_map(range => numbers_in(range)))

  ranges_split_back(ranges)
}

// Items.

spec fn Parts.whole(self) -> List<u8> { @prefix.bytes + @digits.bytes + @suffix.bytes }

spec fn Parts.is_cut(self) -> Bool { @digits.size == 0 or is_number(@digits) }

spec fn digits_of(family: [Parts]) -> List<List<u8>> { family.map(name => name.digits.bytes) }

spec fn is_family(family: [Parts]) -> Bool {
  family.size > 0 and every name in family {
    name.is_cut()
      and name.prefix == family[0].prefix
      and name.suffix == family[0].suffix
      and (name.digits.size == 0) == (family[0].digits.size == 0)
  }
}

spec fn are_plain_parts(family: [Parts]) -> Bool {
  every name in family { is_plain_name(name.whole()) }
}

spec fn is_plain_text(text: [u8]) -> Bool {
  every c in text { is_name_byte(c) and not 'A' <= c <= 'Z' }
}

spec fn is_list_text(text: [u8]) -> Bool {
  every c in text {
    (is_name_byte(c) and not 'A' <= c <= 'Z') or c == '[' or c == ']' or c == ','
  }
}

// Putting this in a list and splitting that gives it back unchanged.
spec fn stands_alone(item: [u8]) -> Bool {
  is_list_text(item) and pieces(item) == [item] and not is_open(item)
}

// The item names just this family's machines.
spec fn is_written(item: [u8], family: [Parts]) -> Bool {
  opaque

  stands_alone(item)
    and is_item(item)
    and not is_racks(item)
    and spelled(item).size <= family.size
    and (every name in family { spelled(item).has(name.whole()) })
    and every spelling in spelled(item) {
      any name in family { name.whole() == spelling }
    }
}

// Text without brackets continues a piece, if it has no comma or is inside brackets.
proof fn piece_continues(piece: [u8], more: [u8]) {
  require pieces(piece) == [piece]
  require every c in more { c != '[' and c != ']' and (c != ',' or is_open(piece)) }
  claim pieces(piece + more) == [piece + more] and is_open(piece + more) == is_open(piece)
  decreases more.size

  if more.size > 0 { piece_continues(piece, more[..more.size - 1]) }
}

proof fn plain_text_is_literal(text: [u8]) {
  require is_plain_text(text)
  claim stands_alone(text) and is_pattern(text) and spelled(text) == [text]
}

proof fn name_is_written(family: [Parts]) {
  require is_family(family), are_plain_parts(family), family.size == 1 or family[0].digits.size == 0
  claim is_written(family[0].whole(), family)

  plain_text_is_literal(family[0].whole())
}

proof fn bracket_stands_alone(prefix: [u8], ranges: [u8], suffix: [u8]) {
  require is_plain_text(prefix), is_plain_text(suffix)
  require every c in ranges { '0' <= c <= '9' or c == '-' or c == ',' }
  claim stands_alone(prefix + ['['] + ranges + [']'] + suffix)

  plain_text_is_literal(prefix)
  piece_continues(prefix + ['['], ranges)
}

proof fn joined_around(prefix: [u8], numbers: [[u8]], suffix: [u8]) {
  claim joined(joined([prefix], numbers), [suffix])
    == numbers.map(digits => prefix + digits + suffix)
}

proof fn bracket_is_spelled(prefix: [u8], ranges: [u8], suffix: [u8], numbers: [[u8]]) {
  require is_plain_text(prefix), is_plain_text(suffix), are_ranges_of(ranges, numbers)

  spec item = prefix + ['['] + ranges + [']'] + suffix
  claim is_pattern(item) and spelled(item) == numbers.map(digits => prefix + digits + suffix)

  cut_join(prefix, '[', ranges + [']'] + suffix)
  plain_text_is_literal(suffix)
  joined_around(prefix, numbers, suffix)
}

proof fn bracket_is_written(family: [Parts], ranges: [u8]) {
  require is_family(family), are_plain_parts(family), are_ranges_of(ranges, digits_of(family))

  spec item = family[0].prefix.bytes + ['['] + ranges + [']'] + family[0].suffix.bytes
  claim is_written(item, family)

  bracket_stands_alone(family[0].prefix, ranges, family[0].suffix)
  bracket_is_spelled(family[0].prefix, ranges, family[0].suffix, digits_of(family))
  prove every at, name in family { spelled(item)[at] == name.whole() }
  prove is_item(item)
}

// Lists.

proof fn pieces_after_comma(list: [u8], more: [u8]) {
  require not is_open(list)
  claim pieces(list + [','] + more) == pieces(list) + pieces(more)
  claim is_open(list + [','] + more) == is_open(more)
  decreases more.size

  if more.size > 0 { pieces_after_comma(list, more[..more.size - 1]) }
}

proof fn pieces_split_back(items: [[u8]]) {
  require items.size > 0, every item in items { stands_alone(item) }
  claim pieces(items.join(",")) == items
    and not is_open(items.join(","))
    and is_list_text(items.join(","))
  decreases items.size

  if items.size > 1 {
    pieces_split_back(items[..items.size - 1])
    pieces_after_comma(items[..items.size - 1].join(","), items[items.size - 1])
  }
}

proof fn items_split_back(items: [[u8]]) {
  require items.size > 0, every item in items { stands_alone(item) }
  claim items_of(items.join(",")) == items

  pieces_split_back(items)
  prove every item in items { item.trim() == item }
}

proof fn items_are_written(families: [[Parts]], items: [[u8]]) {
  require items.size == families.size, every at, item in items { is_written(item, families[at]) }

  spec machines = items.flat_map(item => item_machines(item))
  spec parts = families.flat_map(family => family)
  claim items.flat_map(item => item_racks(item)).size == 0 and machines.size <= parts.size
  claim every name in parts { machines.has(name.whole()) }
  claim every spelling in machines {
    any name in parts { name.whole() == spelling }
  }

  decreases items.size

  if items.size > 0 {
    last = items.size - 1
    items_are_written(families[..last], items[..last])
    prove is_written(items[last], families[last])
  }
}

proof fn list_is_written(names: [Text], parts: [Parts], families: [[Parts]], items: [[u8]]) {
  require names.size > 0, are_plain(names), parts.size == names.size
  require every name in parts {
    any given in names { given == name.whole() }
  }

  require every given in names {
    any name in parts { given == name.whole() }
  }

  require identical(families.flat_map(family => family), parts), items.size == families.size
  require every at, item in items {
    if are_plain_parts(families[at]) { is_written(item, families[at]) }
  }

  claim is_list_of(items.join(","), names)

  prove every family in families { are_plain_parts(family) }
  prove every item in items { stands_alone(item) and is_item(item) }

  items_split_back(items)
  items_are_written(families, items)
}
