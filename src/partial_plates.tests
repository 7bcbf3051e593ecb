// Those of `parts` that fit the plate.
fn fitting(plate: Text, parts: List<Text>) -> List<Text> {
  find(parts + [plate])[parts.size].filter(part => part < parts.size).map(part => parts[part])
}

test "a part fits if it's as long as the plate, and has three of its characters in place" {
  expect fitting("AB12CDE", ["AB1????", "AB?????", "AB1???", "AB1?????", "A81????", "?AB1???", ""])
    == ["AB1????"]
}

test "length and places go by characters, and not by bytes" {
  expect fitting("MÜX123", ["M?X1??", "M??X1??", "MÜ????"]) == ["M?X1??"]
}

test "a character that was read doesn't fit one that wasn't" {
  expect fitting("A?12CDE", ["AB1????", "A?12???"]) == ["A?12???"]
}
