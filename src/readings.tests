const header = "id,time,direction,plate,confidence\n"

fn problem_with(text: Str) -> Text {
  _ = parse(text) catch e { return e.message }
  "none"
}

test "readings come in order of time, whatever their offsets" {
  readings = parse(
    header + "late,2027-01-04T07:30:00Z,exit,AB12,1\nearly,2027-01-04T08:00:00+01:00,entry,,0\n"
  )
  expect readings.map(reading => reading.id) == ["early", "late"]
}

test "a spreadsheet's export is read, and a reading without an id is known by its line" {
  text = "\u{feff}Gate, Plate ,Time,Direction,Confidence\r\n,,,,\r\n"
    + "north,ab-12,1970-01-01 00:01:00Z, Entry ,0.926\r\n"
  expect parse(text) == [
    Reading {
      id: "3",
      time: Moment.from_seconds(60),
      time_text: "1970-01-01 00:01:00Z",
      direction: :entry,
      plate: "AB12",
      confidence: 93,
    },
  ]
}

expect parse(header + ",,,\u{0}\u{0},\n").is_empty()

test "a mistake is reported with its line" {
  row = "a,2027-01-04T07:30:00Z,entry,AB12,0.9\n"
  expect problem_with(header + row + row) == "line 3: this id was already used on line 2"
  expect problem_with(header + row.replace("a,", ",")) == "line 2: id is blank"
  expect problem_with(header + row.replace("entry", "up"))
    == "line 2: direction must be entry or exit"
  expect problem_with(header + row.replace("Z", "")).starts_with("line 2: time must be a time with")
  expect problem_with(header + row.replace("0.9", each("90", "-0.1", "1.001", "NaN", "")))
    == "line 2: confidence must be a number from 0 to 1"
  expect problem_with("time,direction,plate\n") == "line 1: there's no column called confidence"
  expect problem_with("") == "line 1: there's no column called time"
  expect problem_with(header + "a,b\n").starts_with("line 2: ")
}

test "a file with two columns of one name is refused" {
  expect problem_with("time,direction,plate,confidence,{each("plate", " Plate")}\n")
    .starts_with("line 1: ")
}
