import ./samples { timeline_of }

const two_visits = """
  a 1 08:00 entry AB12CDE 0.9
  b 1 09:00 entry XY99XYX 0.9
  c 1 12:00 exit  AB12CDE 0.9
  d 1 13:00 entry AB12CDE 0.9
  e 1 17:00 exit  AB12CDE 0.9
  f 1 18:00 exit  XY99XY  0.9
  """

test "a clear stay is an entry whose plate is next read leaving" {
  expect timeline_of(two_visits).clear_stays()
    == [Pair { entry: 0, exit: 2 }, Pair { entry: 3, exit: 4 }]
}

test "readings without a plate, or at one instant, aren't a clear stay" {
  expect timeline_of("a 1 08:00 entry - 0\nb 1 09:00 exit - 0").clear_stays().is_empty()
  expect timeline_of("a 1 08:00 entry AB12 1\nb 1 08:00 exit AB12 1").clear_stays().is_empty()
}

test "a plate's readings during a stay include both of its ends" {
  expect timeline_of(two_visits).readings_during(0, Pair { entry: 2, exit: 4 }) == [2, 3, 4]
  expect timeline_of(two_visits).readings_during(0, Pair { entry: 0, exit: 2 }) == [0, 2]
}

test "a car may come back just as it left" {
  lot = timeline_of(two_visits.replace("13:00", "12:00"))
  expect not lot.interrupts(3, Pair { entry: 0, exit: 2 })
  expect not lot.interrupts(2, Pair { entry: 3, exit: 4 })
  expect lot.interrupts(each(2, 3), Pair { entry: 0, exit: 4 })
  expect not lot.interrupts(each(0, 4), Pair { entry: 0, exit: 4 })
}

test "a plate that no gate read has near plates, but no readings" {
  lot = timeline_of(two_visits, ["A812CDE", "AB12CDE", "A812CDE"])
  other = lot.number_of("A812CDE")
  expect lot.number_of("AB12CDE") == 0 and lot.times_read(0) == 4 and lot.times_read(other) == 0
  expect lot.plates_near(0).has(Near { plate: other, difference: 8 })
}
