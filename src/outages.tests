import time

fn at(clock: Str) -> Moment { time.parse("2027-02-01T{clock}:00Z") else panic("a time") }

test "any overlap counts, even at an end" {
  outages = parse("gate,start,end\nnorth,2027-02-01T12:00:00Z,2027-02-01T14:00:00+01:00\n")
  expect any_between(outages, at("08:00"), at(each("12:00", "12:30", "17:00")))
  expect any_between(outages, at(each("12:30", "13:00")), at("17:00"))
  expect any_between(outages, at("12:10"), at("12:20"))
  expect not any_between(outages, at("08:00"), at("11:59"))
  expect not any_between(outages, at("13:01"), at("17:00"))
  expect not any_between([], at("08:00"), at("17:00"))
}

test "an outage with no end goes on" {
  outages = parse("start,end\n2027-02-01T12:00:00Z,\n")
  expect any_between(outages, at("22:00"), at("23:00"))
  expect not any_between(outages, at("08:00"), at("11:00"))
}

test "an outage can't end before it starts" {
  expect parse("start,end\n2027-02-01T12:00:00Z,2027-02-01T11:00:00Z\n") fails input.Invalid {
    message: "line 2: end is before start",
  }
}

test "an outage may last just an instant" {
  outages = parse("start,end\n2027-02-01T12:00:00Z,2027-02-01T12:00:00Z\n")
  expect any_between(outages, at("08:00"), at("17:00"))
}
