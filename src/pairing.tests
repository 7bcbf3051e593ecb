import random
import ./decisions { stay_plates }
import ./random_lots { random_lines }
import ./readings
import ./samples { rules, timeline_of }
import ./timeline { Pair }

// The whole outcome in a line, such as "a-b 4.50, c-d weak_match, rival c-e, unmatched e".
// `after` has any decisions to bill, waive or reject.
fn outcome_of(lines: [Text], with_rules: Rules = rules(), after: Str = "") -> Text {
  decisions = samples.decisions_of(after)
  lot = timeline_of(lines.join("\n"), stay_plates(decisions))
  outcome = pair_up(lot, with_rules, rulings.of(decisions, lot, with_rules.tariff))
  stays = outcome.stays.map(stay => {
    doubts = stay.doubts.map(doubt => "{doubt.name}").join(" ")
    "{ids(lot, stay.pair)} {if stay.is_firm() { "{stay.fee}" } else { doubts }}"
  })

  rivals = outcome.rivals.map(rival => "rival {ids(lot, rival.pair)}")
  unmatched = outcome.unmatched.map(reading => "unmatched {lot.readings[reading].id}")
  (stays + rivals + unmatched).join(", ")
}

fn ids(lot: Timeline, pair: Pair) -> Text {
  "{lot.readings[pair.entry].id}-{lot.readings[pair.exit].id}"
}

const monday_in = "a 1 07:30 entry AB12CDE 0.97"
const monday_out = "b 1 17:30 exit AB12CDE 0.95"
const tuesday_out = "d 2 17:30 exit AB12CDE 0.96"

test "an empty period has no stays" { expect outcome_of([]) == "" }

test "two visits whose middle readings were misread aren't one overnight stay" {
  misread = ["b 1 17:30 exit A812CDE 0.6", "c 2 07:30 entry AB1ZCDE 0.55"]
  expect outcome_of([monday_in, misread[0], misread[1], tuesday_out]) == "a-b 4.50, c-d 4.50"
}

test "two visits whose middle readings were missed go to review" {
  expect outcome_of([monday_in, tuesday_out]) == "a-d long_stay"
  expect outcome_of([monday_in, tuesday_out], rules(long_stay: 48h)) == "a-d 12.50"
}

test "a missed exit doesn't lengthen the next day's stay" {
  expect outcome_of([monday_in, "c 2 07:30 entry AB12CDE 0.9", tuesday_out])
    == "c-d 4.50, unmatched a"
}

test "two drop-offs that each fit in one tick of the gates' clock aren't billed as a stay" {
  lines: List<Text> = [
    "a 1 17:00 entry AB12CDE 0.95",
    "b 1 17:00 exit {each("AB12CDE", "A812CDE")} 0.95",
    "c 2 07:00 entry {each("AB12CDE", "AB1ZCDE")} 0.95",
    "d 2 07:00 exit AB12CDE 0.95",
  ]
  expect outcome_of(lines).starts_with("a-d seen_between, unmatched")
}

test "a day between two such drop-offs isn't billed, though each reading has a partner" {
  var lines = List<Text>()
  for visit, time in ["1 07:00", "1 17:00", "2 07:00", "2 17:00"] {
    lines += ["in{visit} {time} entry AB12CDE 0.95", "out{visit} {time} exit AB12CDE 0.95"]
  }

  expect outcome_of(lines)
    == "in0-out1 seen_between, in1-out2 seen_between, in2-out3 seen_between, "
      + "unmatched out0, unmatched in3"
}

test "a similar plate's exit just before a stay, or its entry just after, holds it" {
  other = each("x 1 07:25 exit A812CDE 0.6", "x 1 17:35 entry A812CDE 0.6")
  expect outcome_of([monday_in, monday_out, other]) == "a-b seen_between, unmatched x"
}

test "a similar plate's entry just before a stay, or its exit just after, doesn't hold it" {
  other = each("x 1 07:29 entry A812CDE 0.6", "x 1 17:31 exit A812CDE 0.6")
  expect outcome_of([monday_in, monday_out, other]) == "a-b 4.50, unmatched x"
}

test "a night shift is billed" {
  expect outcome_of(["a 1 22:00 entry AB12CDE 0.9", "b 2 06:30 exit AB12CDE 0.9"]) == "a-b 4.50"
}

test "only the stay that spans an outage is held" {
  lines: List<Text> = [monday_in, monday_out, "c 2 07:30 entry AB12CDE 0.9", tuesday_out]
  expect outcome_of(lines, rules(["2 12:00 12:01"])) == "a-b 4.50, c-d outage"
}

test "two cars that could each have made one exit both go to review" {
  lines: List<Text> = [
    "a 1 07:30 entry AB10CDE 0.9",
    "b 1 08:00 entry AB1OCDE 0.8",
    "c 1 17:00 exit AB1?CDE 0.6",
  ]
  expect outcome_of(lines) == "a-c close_rival seen_between, rival b-c, unmatched b"
}

test "a competing car that has its own exit is no rival" {
  lines: List<Text> = [
    "a 1 07:30 entry AB12CDE 0.9",
    "b 1 08:00 entry A812CDE 0.9",
    "c 1 17:00 exit A?12CDE 0.6",
    "d 1 18:00 exit A812CDE 0.9",
  ]
  expect outcome_of(lines) == "a-c 4.50, b-d 4.50"
}

test "the lot's ordinary length of stay decides between two near matches" {
  var lines: List<Text> = [
    "a 1 08:00 entry AB10CDE 0.9",
    "b 1 16:50 entry AB1OCDE 0.9",
    "c 1 17:00 exit AB1?CDE 0.9",
  ]
  expect outcome_of(lines) == "a-c close_rival seen_between, rival b-c, unmatched b"

  for day in 2..=28 {
    for letter in "CEFHJKLMNPRTUVWXY".chars {
      plate = "{letter}".repeat(7)
      lines.push("{plate}{day}in {day} 08:00 entry {plate} 0.9")
      lines.push("{plate}{day}out {day} 17:00 exit {plate} 0.9")
    }
  }

  // The later entry is no rival now, but it could still be the first car coming back.
  outcome = outcome_of(lines)
  expect outcome.starts_with("a-c seen_between, ") and outcome.ends_with("4.50, unmatched b")

  lines[1] = "b 1 02:00 entry AB1OCDE 0.9"
  earlier = outcome_of(lines)
  expect earlier.starts_with("a-c 4.50, ") and earlier.ends_with("4.50, unmatched b")
}

test "a difference that nothing explains is a weak match" {
  expect outcome_of([monday_in, "b 1 17:30 exit AB12CDX 0.8"]) == "a-b weak_match"
}

test "a stay is held if a similar plate that nothing explains left during it" {
  lines: List<Text> = [monday_in, "x 1 12:00 exit AB12CD 0.8", monday_out]
  expect outcome_of(lines) == "a-b seen_between, unmatched x"
  expect outcome_of(lines + ["w 1 09:00 entry AB12CD 0.8"]) == "a-b 4.50, w-x 4.50"
}

test "an unmatched reading that fits the plate at either end holds the stay" {
  part = each("AB1????", "A81????", "????CDE", "?B?2?D?")
  way = each("07:25 exit", "12:00 exit", "12:00 entry", "17:35 entry")
  lines: List<Text> = [monday_in, "b 1 17:30 exit A812CDE 0.6"]
  expect outcome_of(lines + ["x 1 {way} {part} {each(0, 1)}"]) == "a-b seen_between, unmatched x"
}

test "a reading that fits doesn't hold a stay that it's outside of" {
  way = each("07:24:59 exit", "07:29:59 entry", "17:30:01 exit", "17:35:01 entry")
  expect outcome_of([monday_in, monday_out, "x 1 {way} AB1???? 0.3"]) == "a-b 4.50, unmatched x"
}

test "a reading that fits holds the stay only if it's unmatched, even if its plate is known" {
  lines: List<Text> = [
    monday_in,
    monday_out,
    "x 1 12:00 exit ??12CDE 0.3",
    "y 2 08:00 entry ??12CDE 0.3",
    "z 2 17:00 exit ??12CDE 0.3",
  ]
  expect outcome_of(lines).starts_with("a-b seen_between, ")
  expect outcome_of(lines + ["w 1 06:00 entry XY12CDE 0.9"]).contains("a-b 4.50, ")
}

test "a raised limit on long stays still doesn't bill across a sighting" {
  lines: List<Text> = [monday_in, "c 2 07:30 entry AB12CXE 0.9", tuesday_out]
  expect outcome_of(lines, rules(long_stay: 48h)) == "a-d seen_between, unmatched c"
}

test "a passage that was read twice goes to review" {
  expect outcome_of([monday_in, "x 1 07:31 entry AB12CDE 0.97", monday_out])
    == "x-b close_rival, rival a-b, unmatched a"
}

test "a car that each gate read twice, once badly, isn't billed twice" {
  lines: List<Text> = [
    "a 1 07:30 entry AB12CDE 0.97",
    "b 1 07:31 entry ??12CDE 0.15",
    "c 1 17:30 exit AB12C?? 0.15",
    "d 1 17:31 exit AB12CDE 0.97",
  ]
  expect outcome_of(lines) == "a-c parked_twice, b-d parked_twice"
}

// Another car's stay, beside Monday's.
fn beside_monday(plate: Str, arrival: Str, departure: Str, confidence: Str = "0.9") -> Text {
  entry = "x 1 {arrival} entry {plate} {confidence}"
  outcome_of([monday_in, monday_out, entry, "y 1 {departure} exit {plate} {confidence}"])
}

test "two stays are held if similar plates pass both gates within a minute, in any order" {
  outcome = beside_monday("AB13CDE", each("07:29", "07:30", "07:31"), each("17:29", "17:31"))
  expect outcome.contains("a-b parked_twice") and outcome.contains("x-y parked_twice")
}

test "two stays are billed if either gate saw them further apart, or their plates differ more" {
  outcome = each(
    beside_monday("AB13CDE", each("07:28:59", "07:31:01"), "17:30"),
    beside_monday("AB13CDE", "07:30", each("17:28:59", "17:31:01")),
    beside_monday("AB34CDE", "07:30", "17:30"),
  )
  expect outcome.contains("a-b 4.50") and outcome.contains("x-y 4.50")
}

test "a stay's double holds it even if that one is doubtful" {
  expect beside_monday("AB13CDE", "07:31", "17:31", "0.4")
    == "a-b parked_twice, x-y unsure_plate parked_twice"
}

// These plates are 40 and 48 points from Monday's.
test "a stay is a double by the plate at either end, whichever it shows" {
  (near_end, far_end) =
    each(("x 1 07:31 entry", "y 1 17:31 exit"), ("y 1 17:31 exit", "x 1 07:31 entry"))
  expect outcome_of([monday_in, monday_out, "{near_end} A813C0E 0.9", "{far_end} A8I3C0E 0.6"])
    == "a-b parked_twice, x-y parked_twice"
  expect outcome_of([monday_in, monday_out, "{near_end} A813C0E 0.6", "{far_end} A8I3C0E 0.9"])
    == "a-b parked_twice, x-y parked_twice"
  expect beside_monday("A8I3C0E", "07:31", "17:31") == "a-b 4.50, x-y 4.50"
}

test "a known car with the next plate in a fleet doesn't hold the stay" {
  lines: List<Text> = [monday_in, "x 1 08:00 entry AB13CDE 0.9", monday_out]
  next_day: List<Text> = ["y 2 08:00 entry AB13CDE 0.9", "z 2 17:00 exit AB13CDE 0.9"]
  expect outcome_of(lines) == "a-b seen_between, unmatched x"
  expect outcome_of(lines + next_day) == "a-b 4.50, y-z 4.50, unmatched x"
}

// Whether Monday's stay is held by an unmatched AB13CDE, given two readings on later days.
fn is_held_beside(entry: Str, exit: Str, after: Str = "", with_rules: Rules = rules()) -> Bool {
  monday: List<Text> = [monday_in, "x 1 08:00 entry AB13CDE 0.9", monday_out]
  outcome = outcome_of(monday + ["y 9 {entry}", "z {exit}"], with_rules, after)
  expect outcome.starts_with("a-b ") and outcome.contains("unmatched x")
  outcome.starts_with("a-b seen_between, ")
}

test "a plate is a known car's if it's at both ends of a stay that's neither weak nor long" {
  entry = "08:00 entry AB13CDE 1"
  expect not is_held_beside(entry, "10 00:00 exit AB13CDE 1")
  expect not is_held_beside(entry, "9 17:00 exit AB13CDE 1", with_rules: rules(["9 12:00 13:00"]))
  expect is_held_beside(entry, "10 00:01 exit AB13CDE 1")
  expect is_held_beside(entry, "9 17:00 exit A813CDE 0.6")
  expect is_held_beside("08:00 entry A813CDE 0.6", "9 17:00 exit AB13CDE 1")
  expect is_held_beside(entry, "9 17:00 exit AB13CDE 1", after: "reject y z")
}

test "a decided stay makes a known car of the plate in its row, and not of those that were read" {
  word = each("bill", "waive")
  expect not is_held_beside("08:00 entry - 0", "20 17:00 exit - 0", after: "{word} y z AB13CDE")
  other = each("{word} y z AB12CDE", "waive y z")
  expect is_held_beside("08:00 entry AB13CDE 1", "9 17:00 exit AB13CDE 1", after: other)
}

test "a known car still holds the stay if its plate is under 24 points away" {
  plate = each("A812CDE", "A81?CDE")  // 8 and 20 points.
  lines: List<Text> = [monday_in, "x 1 08:00 entry {plate} 0.3", monday_out]
  next_day: List<Text> = ["y 2 08:00 entry {plate} 0.9", "z 2 17:00 exit {plate} 0.9"]
  expect outcome_of(lines + next_day).starts_with("a-b seen_between, y-z ")
}

test "a similar plate's reading isn't explained by a long stay" {
  lines: List<Text> = [monday_in, "x 1 09:00 entry A812CDE 1", monday_out]
  expect outcome_of(lines + ["y 2 01:00 exit A812CDE 1"]) == "a-b 4.50, x-y 8.00"
  expect outcome_of(lines + ["y 2 01:01 exit A812CDE 1"]) == "a-b seen_between, x-y long_stay"
}

test "a pairing that's 10 points worse is a rival, and one that's 11 worse isn't" {
  lines: List<Text> = ["a 1 08:00 entry AB12CDE 1", "b 1 17:00 exit AB12CDE 1"]
  expect outcome_of(lines + ["x 1 07:59 entry AB12CDE 0.3"])
    == "a-b close_rival, rival x-b, unmatched x"
  expect outcome_of(lines + ["x 1 07:59 entry AB12CDE 0.2"]) == "a-b 4.50, unmatched x"
}

test "a stay that scores 30 is billed, and one that scores 29 isn't" {
  arrival = "a 1 08:00 entry AB12CDE 1"
  expect outcome_of([arrival, "b 1 17:00 exit AX12CDE 0.64"]) == "a-b 4.50"
  expect outcome_of([arrival, "b 1 17:00 exit AX12CDE 0.65"]) == "a-b weak_match"
}

// Without ids, the rows are told apart by their lines, which mustn't decide anything.
test "an exit and an entry at one instant are paired the same way, whichever row comes first" {
  leaving = "2027-02-02T12:00:00Z,exit,AB13CDE,0.9\n"
  arriving = "2027-02-02T12:00:00Z,entry,AB13CDE,0.9\n"
  text = """
    time,direction,plate,confidence
    2027-02-01T07:30:00Z,entry,AB12CDE,0.9
    2027-02-01T08:00:00Z,entry,AB13CDE,0.9
    2027-02-01T17:30:00Z,exit,AB12CDE,0.9
    2027-02-02T08:00:00Z,entry,AB13CDE,0.9
    2027-02-02T17:00:00Z,exit,AB13CDE,0.9

    """
    + each(leaving + arriving, arriving + leaving)
  lot = Timeline.new(readings.parse(text), samples.confusions())
  expect pair_up(lot, rules()).stays.map(stay => stay.doubts)
    == [[], [:seen_between], [:seen_between]]
}

// In a file without ids, a reading's id is its line, so it changes with the order.
fn numbered_by_line(lines: [Text]) -> Text {
  List.filled_by(lines.size, at => "{at} {lines[at].cut(' ').1 else panic("six words")}").join("\n")
}

test "neither the order of the rows nor their ids affect the pairing" (seed: u32) {
  var rng = random.new(seed), lines = random_lines(edit rng)

  // Each of these is like another reading in all but its direction.
  lines += lines
    .filter(line => line.contains("entry") and rng.chance(0.3))
    .map(line => line.replace("entry", "exit"))
  before = pair_up(timeline_of(numbered_by_line(lines)), rules())
  rng.shuffle(edit lines)
  expect pair_up(timeline_of(numbered_by_line(lines)), rules()) == before
}

test "a rejected pair is neither a stay nor a rival, and its readings may pair with others" {
  lines: List<Text> = [monday_in, "x 1 07:31 entry AB12CDE 0.97", monday_out]
  expect outcome_of(lines, after: "reject a b") == "x-b 4.50, unmatched a"
  expect outcome_of(lines, after: "reject x b") == "a-b seen_between, unmatched x"
  expect outcome_of(lines, after: "reject a b\nreject x b")
    == "unmatched a, unmatched x, unmatched b"
}

test "a decided stay's readings pair with nothing else, and aren't unmatched" {
  lines: List<Text> = [
    monday_in,
    "x 1 07:31 entry AB12CDE 0.97",
    monday_out,
    "y 1 07:31 exit AB12CDE 0.97",
  ]
  expect outcome_of(lines, after: "{each("bill", "waive")} a b AB12CDE")
    == "unmatched y, unmatched x"
}

test "a decided stay's reading is seen between only if it has the very same plate" {
  (plate, verdict) = each(("AB12CDE", "seen_between"), ("AB12CD", "4.50"), ("AB1????", "4.50"))
  lines: List<Text> = [monday_in, monday_out, "x 1 09:00 entry - 0", "y 1 12:00 exit {plate} 0.3"]
  expect outcome_of(lines, after: each("bill x y XY99XYX", "waive x y")) == "a-b {verdict}"
}

// Monday's stay, beside a decided one whose plate no gate could read.
fn beside_decided(decision: Str, arrival: Str, departure: Str) -> Text {
  unread: List<Text> = ["x 1 {arrival} entry - 0", "y 1 {departure} exit - 0"]
  outcome_of(unread + [monday_in, monday_out], after: decision)
}

test "a decided stay holds one that it overlaps, if its row has that plate" {
  decision = "{each("bill", "waive")} x y AB12CDE"
  expect beside_decided(decision, each("06:00", "09:00"), "10:00") == "a-b parked_twice"
  expect beside_decided(decision, "06:00", "07:30") == "a-b 4.50"
  expect beside_decided(decision, "17:30", "18:00") == "a-b 4.50"
  expect beside_decided(each("bill x y A812CDE", "waive x y"), "09:00", "10:00") == "a-b 4.50"
}

test "a decided stay holds its double, even if no gate read the plate in its row" {
  decision = each("bill x y AB13CDE", "waive x y AB1?CDE")
  expect beside_decided(decision, "07:29", "17:31") == "a-b parked_twice"
  expect beside_decided(decision, "07:29", "17:31:01") == "a-b 4.50"
  expect beside_decided(each("bill x y AB34CDE", "waive x y"), "07:29", "17:31") == "a-b 4.50"
}

test "a double is still held once the other stay is billed to a different car, or waived" {
  lines: List<Text> = ["x 1 07:31 entry AB13CDE 0.9", "y 1 17:31 exit AB13CDE 0.9"]
  decision = each("bill x y XY99XYX", "waive x y")
  expect outcome_of(lines + [monday_in, monday_out], after: decision) == "a-b parked_twice"
}

test "an overlap goes by the plates shown, and not by what the gates read" {
  lines: List<Text> = ["x 1 06:00 entry AB12CDE 0.9", "y 1 19:00 exit AB12CDE 0.9"]
  expect outcome_of(lines + [monday_in, monday_out], after: "bill x y XY99XYX") == "a-b 4.50"
}
