import ./decisions { stay_plates }
import ./samples

const days = """
  a 1 07:00:00 entry AB12CDE 1
  b 1 11:59:59 entry -       0
  c 1 12:00:00 exit  AB12CDE 1
  d 1 12:00:00 entry XY99XYX 1
  e 1 12:15:01 exit  KL34MNP 1
  f 2 17:00:00 exit  -       0
  """

fn rulings_of(lines: [Text]) -> Rulings {
  decisions = samples.decisions_of(lines.join("\n"))
  lot = samples.timeline_of(days, stay_plates(decisions))
  of(decisions, lot, samples.rules().tariff)
}

fn problem_with(lines: [Text]) -> Text {
  _ = rulings_of(lines) catch decisions.Refusal(e) { return e.message }
  "none"
}

test "a bill costs what the tariff says, a waiver nothing, and both come in order of entry" {
  stays = rulings_of(["bill d e NEW1", "waive a c", "bill b f NEW2"]).stays
  expect stays.map(stay => "{stay.verdict.name},{stay.plate},{stay.fee},{stay.minutes}")
    == ["waive,,0.00,300", "bill,NEW2,12.50,1741", "bill,NEW1,2.00,16"]
  expect stays.map(stay => (stay.pair.entry, stay.pair.exit)) == [(0, 2), (1, 5), (3, 4)]
}

test "only the pairs that are named are rejected" {
  ruled = rulings_of(["reject a c", "reject a e", "reject b f"])
  expect ruled.rejects("a", each("c", "e")) and ruled.rejects("b", "f") and ruled.stays.is_empty()
  expect not ruled.rejects("a", "f") and not ruled.rejects(each("b", "d"), "e")
}

test "the later of two bills is refused if they have one plate and overlap" {
  lines: List<Text> = ["bill a c AB12CDE", "bill d e XY99XYX", "bill b f ab12-cde"]
  expect problem_with(each(lines, lines.reversed()))
    == "decisions.csv: line 4: "
      + "AB12CDE was already billed for some of this time on line 2 of decisions.csv"
}

test "a refusal names two bills that overlap each other" {
  expect problem_with(["bill a c AB12", "bill d e AB12", "bill b f AB12"]).contains("line 4: ")
}

test "a bill may begin as another ends, or overlap a waiver or another plate's bill" {
  other: Text = each("bill d e AB12CDE", "waive b e AB12CDE", "bill b e A812CDE")
  expect problem_with(["bill a c AB12CDE", other]) == "none"
}
