// Small random lots, and random decisions about them, for the tests that compare with a model or
// check a rule. A lot is a list of lines for `samples.readings_csv`.
import random { Rng }
import ./plate_text
import ./readings { Reading }
import ./samples
import ./timeline { Pair }

// These are 0, 8, 12, 20, 24, 24 and 32 points from the first, and then come a stranger, a
// blank, and plates that were only partly read.
const sample_plates: List<Text> = [
  "AB12CDE", "A812CDE", "A?12CDE", "A81?CDE", "AB13CDE", "AB12CD", "A813CDE", "XY99XYX", "-",
  "??12CDE", "AB1????", "A81????", "?????DE",
]

// A few of those plates, on a clock that's coarse enough for ties. In half of the lots, readings
// are also a little off that clock, and in some they crowd into three of its ticks.
pub fn random_lines(edit rng: Rng) -> List<Text> {
  in_use = List.filled_by(2 + rng.below(3), _ => sample_plates[rng.below(sample_plates.size)])
  step = [20, 60, 180][rng.below(3)]
  ticks = if rng.chance(0.25) { 3 } else { 16 }
  offsets: List<Int> = if rng.chance(0.5) { [0] } else { [0, 1, 60, 61, 300, 301] }
  List.filled_by(rng.below(14), id => {
    seconds = 60 * step * rng.below(ticks) + offsets[rng.below(offsets.size)]
    clock = [seconds / 3600 % 24, seconds / 60 % 60, seconds % 60].map(n => n.zero_pad(2)).join(":")
    direction = ["entry", "exit"][rng.below(2)]
    plate = in_use[rng.below(in_use.size)]
    confidence = F64(100 - rng.below([5, 30, 101][rng.below(3)])) / 100.0
    "r{id} {1 + seconds / 86_400} {clock} {direction} {plate} {confidence}"
  })
}

// A random lot where some cars are read again in the same minute, often with the same confidence.
pub fn random_lines_with_repeats(edit rng: Rng) -> List<Text> {
  var lines = random_lines(edit rng)
  for _ in 0..lines.size {
    var words = lines[rng.below(lines.size)].words().map(word => "{word}")
    words[0] = "r{lines.size}"
    words[2] = "{words[2][..6]}{["00", "01", "20", "30", "31", "59"][rng.below(6)]}"
    if rng.chance(0.5) { words[5] = ["0.5", "0.9", "1"][rng.below(3)] }
    lines.push(words.join(" "))
  }

  lines
}

pub fn random_window(edit rng: Rng) -> Duration { 1s * [1, 20, 30, 60][rng.below(4)] }

// A row that bills, waives or rejects.
pub data Ruling { word: Text, pair: Pair, plate: Text }

pub fn Ruling.line(self, all: [Reading]) -> Text {
  "{@word} {all[@pair.entry].id} {all[@pair.exit].id} {@plate}"
}

fn may_both_be_given(a: Ruling, b: Ruling, all: [Reading]) -> Bool {
  if a.word == "reject" or b.word == "reject" { return a.pair != b.pair }
  if a.pair.entry == b.pair.entry or a.pair.exit == b.pair.exit { return false }
  if a.word == "waive" or b.word == "waive" or a.plate != b.plate { return true }
  all[max(a.pair.entry, b.pair.entry)].time >= all[min(a.pair.exit, b.pair.exit)].time
}

// Rows that have to be accepted. Their plates needn't be any that the gates read.
pub fn random_rulings(all: [Reading], edit rng: Rng) -> List<Ruling> {
  var ruled = List<Ruling>()
  for _ in 0..all.size {
    pair = Pair { entry: rng.below(all.size), exit: rng.below(all.size) }
    word: Text = ["bill", "waive", "reject"][rng.below(3)]
    plate = if rng.chance(0.5) {
      all[rng.below(all.size)].plate
    } else {
      plate_text.normalize(sample_plates[rng.below(sample_plates.size)])
    }

    if not timeline.is_in_order(all, pair) { continue }
    if word == "bill" and (plate.is_empty() or plate.contains("?")) { continue }
    row = Ruling { word, pair, plate }
    if ruled.all(earlier => may_both_be_given(earlier, row, all)) { ruled.push(row) }
  }

  ruled
}

// The same, as lines for `samples.decisions_csv`.
pub fn random_ruling_lines(lines: [Text], edit rng: Rng) -> List<Text> {
  all = samples.readings_of(lines.join("\n"))
  random_rulings(all, edit rng).map(row => row.line(all))
}

// A reviewer may confirm the plate that was read, or give any other.
pub fn correct_at_random(edit all: List<Reading>, edit rng: Rng) {
  for edit reading in all {
    plate: Text = [reading.plate[..], "AB12CDE", "A812CDE", "XY99XYX"][rng.below(4)]
    if rng.chance(0.3) and plate != "" and not plate.contains("?") {
      reading = Reading { ..reading, plate, confidence: 100, replaced_plate: reading.plate }
    }
  }

  readings.sort(edit all)
}

// Corrects and discards some of the readings by hand. Returns the decisions that say the same.
pub fn amend_at_random(edit lines: List<Text>, edit rng: Rng) -> List<Text> {
  var rows = List<Text>()
  for line in lines.take() {
    var words = line.words().list()
    if rng.chance(0.2) {
      words[4] = ["AB12CDE", "A812CDE", "ZZ12CDE"][rng.below(3)]
      words[5] = "1"
      rows.push("correct {words[0]} {words[4]}")
    }

    if rng.chance(0.1) { rows.push("discard {words[0]}") } else { lines.push(words.join(" ")) }
  }

  rows
}
