fn parked(plate: Size, from_hour: Int, to_hour: Int) -> Parked {
  Parked {
    plate,
    at_entry: 9,
    at_exit: 9,
    start: Moment.epoch() + 1h * from_hour,
    end: Moment.epoch() + 1h * to_hour,
  }
}

test "stays overlap if they share a plate and more than an instant" {
  expect find([parked(0, 7, 12), parked(0, 11, 17)]) == [true, true]
  expect find([parked(0, 7, 12), parked(0, 12, 17)]) == [false, false]
  expect find([parked(0, 7, 12), parked(1, 11, 17)]) == [false, false]
}

test "a long stay overlaps each one inside it, and none after it" {
  expect find([parked(0, 1, 9), parked(0, 2, 3), parked(0, 4, 5), parked(0, 10, 11)])
    == [true, true, true, false]
}
