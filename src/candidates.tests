import ./samples { timeline_of }

// Each candidate as "ENTRY-EXIT SCORE".
fn scores(lines: [Text]) -> List<Text> {
  lot = timeline_of(lines.join("\n"))
  find(lot, 16h).map(found => {
    "{lot.readings[found.pair.entry].id}-{lot.readings[found.pair.exit].id} {found.score}"
  })
}

const arrival = "a 1 08:00 entry AB12CDE 1"

test "a perfect match has the full score" {
  expect scores([arrival, "b 1 17:00 exit AB12CDE 1"]) == ["a-b 60"]
}

test "a difference counts for less when a gate was unsure" {
  expect scores([arrival, "b 1 17:00 exit A812CDE 1"]) == ["a-b 48"]
  expect scores([arrival, "b 1 17:00 exit AX12CDE 1"]) == ["a-b 24"]
  expect scores([arrival, "b 1 17:00 exit AX12CDE 0.5"]) == ["a-b 31"]
}

test "an exit has to come later, and have a similar plate" {
  expect scores([arrival, "b 1 {each("07:00", "08:00")} exit AB12CDE 1"]).is_empty()
  expect scores([arrival, "b 1 17:00 entry AB12CDE 1"]).is_empty()
  expect scores([arrival, "b 1 17:00 exit XY99XYX 1"]).is_empty()
}

test "an overnight stay scores less" {
  expect scores([arrival, "b 2 16:00 exit AB12CDE 1"]) == ["a-b 32"]
}

test "a reading in the middle of a stay counts against it, but a reread hardly does" {
  departure = "c 1 17:00 exit AB12CDE 1"
  expect scores([arrival, "b 1 12:00 entry AB12CDE 1", departure]) == ["a-c 15", "b-c 60"]
  expect scores([arrival, "b 1 08:01 entry AB12CDE 1", departure]) == ["a-c 57", "b-c 60"]
  expect scores([arrival, "b 1 16:59 exit AB12CDE 1", departure]) == ["a-b 60", "a-c 57"]
}

test "a reading may be a reread for an hour, and no longer" {
  departure = "c 1 17:00 exit AB12CDE 1"
  expect scores([arrival, "b 1 09:00 entry AB12CDE 1", departure]) == ["a-c 57", "b-c 60"]
  expect scores([arrival, "b 1 09:01 entry AB12CDE 1", departure]) == ["a-c 15", "b-c 60"]
  expect scores([arrival, "b 1 16:00 exit AB12CDE 1", departure]) == ["a-b 60", "a-c 57"]
  expect scores([arrival, "b 1 15:59 exit AB12CDE 1", departure]) == ["a-b 60", "a-c 15"]
}

test "a commuter's days aren't paired with each other" {
  var lines = List<Text>()
  for day in 1..=28 {
    lines.push("in{day} {day} 08:00 entry AB12CDE 0.9")
    lines.push("out{day} {day} 17:00 exit AB12CDE 0.9")
  }

  expect scores(lines) == List.filled_by(28, at => "in{at + 1}-out{at + 1} 58")
}
