import ./samples { readings_of }

// Each repeat's id, and then the id that's kept for it.
fn repeats_in(lines: Str, rows: Str = "") -> List<Text> {
  set_aside(readings_of(lines), 30s, samples.decisions_of(rows)).repeats
    .map(one => "{one.reading.id} {one.kept_id}")
}

const waiting = """
  a 1 07:00:00 entry AB12CDE  0.81
  b 1 07:00:08 entry ab12-cde 0.97
  c 1 07:00:09 entry KL34MNP  0.95
  d 1 07:00:10 entry AB12CDE  0.9
  """

test "a passage keeps its most confident reading" {
  [a, b, c, d] = readings_of(waiting) else panic("four readings")
  expect set_aside(readings_of(waiting), 30s) == Sifted {
    kept: [b, c],
    repeats: [Repeat { reading: a, kept_id: "b" }, Repeat { reading: d, kept_id: "b" }],
  }
}

expect set_aside(readings_of(waiting), none) == Sifted { kept: readings_of(waiting), repeats: [] }
expect set_aside([], 30s) == Sifted { kept: [], repeats: [] }

test "a tie goes to the earliest, and then to the id that sorts first as text" {
  lines = """
    9  1 07:00:00 entry AB12CDE 0.9
    10 1 07:00:00 entry AB12CDE 0.9
    1  1 07:00:01 entry AB12CDE 0.904
    """
  expect repeats_in(lines) == ["9 10", "1 10"]
}

test "the window runs from a passage's first reading, and includes its end" {
  lines = """
    a 1 07:00:00     entry AB12CDE 0.8
    b 1 07:00:30     entry AB12CDE 0.9
    c 1 07:00:30.001 entry AB12CDE 1
    d 1 07:01:00     entry AB12CDE 0.8
    e 1 07:01:01     entry AB12CDE 0.8
    """
  expect repeats_in(lines) == ["a b", "d c"]
}

test "each direction has its own passages" {
  lines = """
    a 1 07:00:00 entry AB12CDE 0.9
    b 1 07:00:10 exit  AB12CDE 1
    c 1 07:00:20 entry AB12CDE 0.9
    d 1 07:00:40 exit  AB12CDE 0.9
    """
  expect repeats_in(lines) == ["c a", "d b"]
}

test "a blank, partial or different plate is no repeat" {
  (first, second) = each(("-", "-"), ("AB1?CDE", "AB1?CDE"), ("AB12CDE", "A812CDE"))
  expect repeats_in("a 1 07:00 entry {first} 0.9\nb 1 07:00 entry {second} 0.8").is_empty()
}

const crowded = """
  a 1 07:00:00 entry AB12CDE 0.7
  b 1 07:00:05 entry AB12CDE 0.9
  c 1 07:00:10 entry AB12CDE 0.8
  d 1 17:00:00 exit  AB12CDE 0.7
  e 1 17:00:05 exit  AB12CDE 0.9
  f 1 18:00:00 exit  KL34MNP 0.9
  """

test "a reading that's billed or waived is kept in place of a more confident one" {
  expect repeats_in(crowded, "{each("bill", "waive")} a d AB12CDE") == ["b a", "c a", "e d"]
}

test "a passage keeps every reading that's billed or waived" {
  expect repeats_in(crowded, "bill a e AB12CDE\nwaive c f") == ["b c", "d e"]
}

test "a rejection doesn't change what's kept" {
  expect repeats_in(crowded, each("", "reject a d", "reject b e")) == ["a b", "c b", "d e"]
}
