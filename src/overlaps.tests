fn parked(plate: Str, from_hour: Int, to_hour: Int) -> Parked {
  Parked { plate, start: Moment.epoch() + 1h * from_hour, end: Moment.epoch() + 1h * to_hour }
}

test "stays overlap if they share a plate and more than an instant" {
  expect find([parked("A", 7, 12), parked("A", 11, 17)]) == [true, true]
  expect find([parked("A", 7, 12), parked("A", 12, 17)]) == [false, false]
  expect find([parked("A", 7, 12), parked("B", 11, 17)]) == [false, false]
}

test "a long stay overlaps each one inside it, and none after it" {
  expect find([parked("A", 1, 9), parked("A", 2, 3), parked("A", 4, 5), parked("A", 10, 11)])
    == [true, true, true, false]
}
