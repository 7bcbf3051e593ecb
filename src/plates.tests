fn apart(a: Str, b: Str) -> Int? {
  parse_confusions("first,second\n8,b\n0,O\nO,Q\n").difference(a.char_list(), b.char_list())
}

test "a listed confusion costs less than an unread, wrong or dropped character" {
  expect apart("AB10CDE", "AB10CDE") == 0
  expect apart("AB10CDE", "A810CDE") == 8 and apart("A810CDE", "AB10CDE") == 8
  expect apart("AB10CDE", "A?10CDE") == 12
  expect apart("AB10CDE", each("AX10CDE", "B10CDE", "AB1CDE", "AB10CD", "AB10CDEE")) == 24
  expect apart("AB10CDE", "A81OCD") == 40
}

test "confusions don't chain" { expect apart("AB10CDE", "AB1QCDE") == 24 }

test "plates with too little in common aren't compared" {
  expect apart("AB10CDE", each("XY10CDE", "AB10C", "????CDE", "")) is none
  expect apart("AB1", "AB2") is none
  expect apart("", "") is none and apart("???", "???") is none
}

test "the limit is 6 points for each character, and at most 40" {
  expect apart("AB12", "AX12") == 24
  expect apart("AB1", "A8?") is none  // 20 points.
  expect apart("AB10CDEFG", "A81OCDEFX") == 40
  expect apart("AB10CDEFG", "A8?0CDEFX") is none  // 44 points.
}

test "a cell of the table holds one character" {
  expect parse_confusions(
    "first,second\n0," + each("", "OO", "?", "-", "\u{0}")
  ) fails input.Invalid { message: "line 2: second must be one character of a plate" }
}

test "a cell of the table is tidied as a plate is" {
  expect parse_confusions("first,second\n\u{0}b-,8\n").lookalikes_of('8') == ['B']
}

table Letter | character: Char {
  a          | 'A'
  b          | 'B'
  eight      | '8'
  unknown    | '?'
}

// The textbook edit distance, which tries every way to line the plates up.
fn edit_distance(a: [Char], b: [Char]) -> Int {
  var above = List.filled_by(b.size + 1, j => 24 * j)
  for i, x in a {
    var row: List<Int> = [24 * (i + 1)]
    for j, y in b {
      change = match (x, y) {
        ('?', _) | (_, '?') => 12
        ('B', '8') | ('8', 'B') => 8
        else => if x == y { 0 } else { 24 }
      }

      row.push(min(above[j] + change, min(above[j + 1], row[j]) + 24))
    }

    above = row
  }

  above[b.size]
}

test "the difference is the edit distance, up to its limit" (
  first: [Letter; 4],
  second: [Letter; 4],
  is_cut: Bool,
) {
  a = ['X', 'Y', 'Z'] + first.map(letter => letter.character)
  b = ['X', 'Y', 'Z'] + second[..if is_cut { 3 } else { 4 }].map(letter => letter.character)
  confusions = parse_confusions("first,second\n8,B\n")
  distance = edit_distance(a, b)
  expect confusions.difference(a, b) == if distance <= 40 { distance } else { none }
  expect confusions.difference(b, a) == confusions.difference(a, b)
}
