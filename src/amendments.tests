import ./samples { readings_of }

const day = """
  a 1 08:00 entry AB12CDE 0.9
  b 1 08:00 entry KL34MNP 0.8
  c 1 17:00 exit  -       0
  """

fn amended(lines: Str) -> Amended { apply(readings_of(day), samples.decisions_of(lines)) }

test "a correction is as if the gate had read that plate for sure, even in how ties are broken" {
  var kept = readings_of(day.replace("AB12CDE 0.9", "XY99 1"))
  kept[1].replaced_plate = "AB12CDE"
  expect amended("correct a xy-99") == Amended { kept, discarded: [] }
}

test "discarded readings are set aside in order of time, with their corrections" {
  var discarded = readings_of("a 1 08:00 entry AB12CDE 0.9\nc 1 17:00 exit XY99 1")
  discarded[1].replaced_plate = ""
  expect amended("discard c\ndiscard a\ncorrect c XY99")
    == Amended { kept: readings_of("b 1 08:00 entry KL34MNP 0.8"), discarded }
}

test "the other decisions leave the readings as they were read" {
  expect amended("{each("bill", "waive", "reject")} a c XY99")
    == Amended { kept: readings_of(day), discarded: [] }
}
