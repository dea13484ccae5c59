fn machines(list: Str) -> Text { expand(list).machines.join(" ") }

test "brackets hold numbers and ranges, which include both ends" {
  expect machines("cn7") == "cn7"
  expect machines("cn[1-3,7],gpu[2]") == "cn1 cn2 cn3 cn7 gpu2"
  expect machines("r[1-2]n[1-2].ib") == "r1n1.ib r1n2.ib r2n1.ib r2n2.ib"
  expect machines(" cn[1 - 2, 4] ,\n gpu1 ") == "cn1 cn2 cn4 gpu1"
}

test "padding is part of a name" {
  expect machines("cn[008-010]") == "cn008 cn009 cn010"
  expect machines("cn[9-10]") == "cn10 cn9"
  expect machines("cn[099-100,1,01]") == "cn01 cn099 cn1 cn100"
  expect expand("cn[00-100]").machines.size == 101
}

test "case and repeats don't matter" { expect machines("CN[1-2],cn2,cn[2-3,3]") == "cn1 cn2 cn3" }

test "an @ marks a rack" {
  expect expand("@r[1-2],cn1,@R2") == Named { machines: ["cn1"], racks: ["r1", "r2"] }
}

test "a malformed list is refused" {
  expect expand(each("", " ", "a,", ",a", "a,,b", "@")) fails :empty_name
  expect expand(each("a b", "a*", "é", "a@b", "@@a", "a/b")) fails :bad_character
  expect expand(each("a[1", "a]", "a[1]]", "a[1,b")) fails :bad_brackets
  expect expand(each("a[]", "a[1,]", "a[-1]", "a[1-]", "a[x]", "a[+1]", "a[[1]]")) fails :bad_range
  expect expand(each("a[3-1]", "a[1-2-3]", "a[8-010]", "a[008-10]")) fails :bad_range
  expect expand("a[1234567890123456789]") fails :bad_range
}

test "limits are tested before the names are made" {
  expect expand("a[1-100000]").machines.size == max_names
  expect expand("a[1-1000]b[1-100]").machines.size == max_names
  expect expand(each("a[0-100000]", "a[1-100000],b", "a[1-1000]b[0-100]")) fails :too_many
  expect expand(each("a[0-999999999999999999]", "[0-9]".repeat(50))) fails :too_many
  expect machines("a".repeat(252) + "[1]").size == 253
  expect expand("a".repeat(252) + "[9-10]") fails :long_name
}

type Piece = letter | zero | nine | open | close | dash | comma | at | space | accent

table Piece.text(self) -> Str {
  :letter => "a"
  :zero   => "0"
  :nine   => "9"
  :open   => "["
  :close  => "]"
  :dash   => "-"
  :comma  => ","
  :at     => "@"
  :space  => " "
  :accent => "é"
}

test "any text is refused, or gives plain names" (pieces: List<Piece>) {
  named = expand(pieces.map(piece => piece.text()).join("")) catch _ { return }
  for name in named.machines + named.racks {
    expect not name.is_empty() and name.bytes.all(c => c is 'a' | '0'..='9' | '-')
  }
}

fn compacted(list: Str) -> Text { compact(expand(list).machines) }

test "consecutive numbers become ranges" {
  expect compact([]) == ""
  expect compacted("cn7") == "cn7"
  expect compacted("gpu1,cn3,cn1,cn2,cn5,cn,login") == "cn,cn[1-3,5],gpu1,login"
  expect compacted("cn9,cn10,cn099,cn100") == "cn[9-10,099-100]"
  expect compacted("cn1,cn01,cn02,cn2") == "cn[1-2,01-02]"
  expect compacted("r[1-2]n[1-2].ib") == "r1n[1-2].ib,r2n[1-2].ib"
  expect compacted("cn[000001-100000]") == "cn[000001-100000]"
}

type Stem = none_at_all | letters | ends_in_digit | long_number | dashed
type Drawn { prefix: Stem, number: u8, width: Width, suffix: Stem }
type Width = Int where 0 <= it <= 3

table Stem.text(self) -> Str {
  :none_at_all   => ""
  :letters       => "n"
  :ends_in_digit => "r0"
  :long_number   => "99999999999999999"
  :dashed        => "-ib"
}

fn Drawn.name(self) -> Text {
  digits = if @width == 0 { "x" } else { Int(@number).zero_pad(@width) }
  "{@prefix.text()}{digits}{@suffix.text()}"
}

test "a compacted list expands to exactly the original set" (first: Drawn, others: List<Drawn>) {
  names = Set.of(([first] + others).map(drawn => drawn.name())).keys().sorted()
  expect expand(compact(names)) == Named { machines: names, racks: [] }
}

test "every set of names around a change of width comes back the same" {
  pool = ["n", "n0", "n00", "n08", "n09", "n099", "n10", "n100", "n11", "n8", "n9", "n99"]
  for chosen in 1..1 << pool.size {
    var names = List<Text>()
    for at, name in pool {
      if ((chosen >> at) & 1) == 1 { names.push(name) }
    }

    expect expand(compact(names)).machines == names
  }
}
