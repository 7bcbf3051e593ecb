import random

test "near matches are found with their differences" {
  confusions = plates.parse_confusions("first,second\n8,B\n")
  near = find(["AB12CDE", "A812CDE", "ZZ99ZZZ", "AB12CD", ""], confusions)
  expect near[0].map(other => (other.plate, other.difference)) == [(0, 0), (1, 8), (3, 24)]
  expect near[2].map(other => other.plate) == [2]
  expect near[4].is_empty()
}

test "the search finds what comparing every two plates finds" (seed: u32) {
  confusions = plates.parse_confusions("first,second\n8,B\nB,3\n")
  var rng = random.new(seed), distinct = Set<Text>()
  for _ in 0..30 {
    var plate = ""
    for _ in 0..rng.below(9) { plate.push("AAB83?"[rng.below(6)]) }
    distinct.add(plate)
  }

  all = distinct.keys()
  for number, near in find(all, confusions) {
    var expected = List<Near>()
    for plate, other in all {
      if confusions.difference(all[number].char_list(), other.char_list()) is some(difference) {
        expected.push(Near { plate, difference })
      }
    }

    expect near == expected
  }
}
