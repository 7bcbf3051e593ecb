test "case and separators aren't part of a plate" {
  expect normalize(" ab-12 c.de") == "AB12CDE"
  expect normalize("mü·x 1?") == "MÜX1?"
  expect normalize(" - ") == ""
}
