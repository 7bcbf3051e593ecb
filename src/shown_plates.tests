import ./candidates { Candidate }
import ./proposals
import ./rulings { Rulings }
import ./samples { timeline_of }

// The plate of a stay whose ends were read so, as "PLATE CONFIDENCE". REG1ONE is a regular.
fn billed(at_entry: Str, at_exit: Str) -> Text {
  var lines = "a 1 08:00 entry {at_entry}\nb 1 17:00 exit {at_exit}"
  for day in 2..=4 {
    lines.add("\nin{day} {day} 08:00 entry REG1ONE 1\nout{day} {day} 17:00 exit REG1ONE 1")
  }

  stay = Candidate { pair: Pair { entry: 0, exit: 1 }, score: 60 }
  proposal = proposals.of(timeline_of(lines), [stay], Rulings {}, 16h)[0]
  if proposal.doubts.has(:unsure_plate) { "perhaps {proposal.plate}" } else { proposal.plate }
}

test "the clearly more confident reading names the plate" {
  expect billed("AB12CDE 0.95", "A812CDE 0.8") == "AB12CDE"
  expect billed("AB12CDE 0.8", "A812CDE 0.95") == "A812CDE"
  expect billed("AB12CDE 0.95", "A812CDE 0.81") == "perhaps AB12CDE"
}

test "a regular's plate is favored" {
  expect billed("REGIONE 0.9", "REG1ONE 0.8") == "REG1ONE"
  expect billed("REGIONE 0.99", "REG1ONE 0.55") == "perhaps REGIONE"
}

test "a regular's plate is shown but not billed if a whole one was read 0.15 better" {
  expect billed("REGIONE 0.9", "REG1ONE 0.75") == "perhaps REG1ONE"
  expect billed("REG1ONE 0.75", "REGIONE 0.9") == "perhaps REG1ONE"
  expect billed("REG1ONE 0.75", each("REGIONE 0.89", "REG?ONE 1", "REG1ONE 1")) == "REG1ONE"
}

test "a plate with an unread character is never billed" {
  expect billed("A?12CDE 0.99", "AB12CDE 0.6") == "AB12CDE"
  expect billed("A?12CDE 0.99", each("A?12CDE 0.99", "AB1?CDE 0.6")) == "perhaps A?12CDE"
}

test "two readings that agree still need some confidence" {
  expect billed("AB12CDE 0.5", "AB12CDE 0.1") == "AB12CDE"
  expect billed("AB12CDE 0.49", "AB12CDE 0.1") == "perhaps AB12CDE"
}

test "the same mistake at both gates doesn't bill a stranger for a regular's stay" {
  expect billed("REGIONE 0.83", "REGIONE 0.77") == "perhaps REGIONE"
  expect billed("REGIONE 0.95", "REGIONE 0.77") == "REGIONE"
}
