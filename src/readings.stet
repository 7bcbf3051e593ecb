// What the gates saw.
import ./input
import ./plate_text

pub type Direction = entry | exit
pub type Percent = Int where 0 <= it <= 100

pub data Reading {
  id: Text,
  time: Moment,
  time_text: Text,  // The operator's own spelling, which the reports keep.
  direction: Direction,
  plate: Text,  // Normalized. It's empty if the gate saw a car but no plate.
  confidence: Percent,
  replaced_plate: Text? = none,  // What the gate read, if a reviewer has corrected it.
} where replaced_plate is none or (confidence == 100 and not plate.has('?'))

pub fn Reading.is_corrected(self) -> Bool { @replaced_plate is not none }

// What the gate read, before any correction.
pub fn Reading.gate_plate(self) -> Str {
  if @replaced_plate is some(plate) { plate } else { @plate }
}

pub spec fn is_in_time_order(all: [Reading]) -> Bool {
  every later in 0..all.size {
    every earlier in 0..later { all[earlier].time <= all[later].time }
  }
}

pub fn parse(text: Str, needs_ids: Bool = false) -> List<Reading> {
  claim if succeeds { is_in_time_order(result) }

  var columns: List<Str> = ["time", "direction", "plate", "confidence"]
  if needs_ids { columns.push("id") }

  var readings = List<Reading>(), line_of_id = Map<Text, Size>()
  input.each_row(text, columns, row => {
    reading = parse_row(row)
    if line_of_id.get(reading.id) is some(line) {
      fail row.invalid("this id was already used on line {line}")
    }

    line_of_id[reading.id] = row.line()
    readings.push(reading)
  })

  sort(edit readings)
  readings
}

// Ties in time are broken by the readings' contents, so that the order of the file's rows doesn't
// affect the result.
pub fn sort(edit readings: List<Reading>) {
  claim is_in_time_order(readings) and is_permutation(readings, old readings)

  readings.sort_by(reading => {
    is_entry = reading.direction == :entry  // A car may come back just as it left.
    (reading.time, reading.plate[..], reading.confidence, is_entry, reading.id[..])
  })
}

fn parse_row(row: input.Row) -> Reading {
  id = if row.optional_cell("id") is some(given) { "{given}" } else { "{row.line()}" }
  if id.is_empty() { fail row.invalid("id is blank") }
  Reading {
    id,
    time: row.time("time"),
    time_text: row.cell("time"),
    direction: Direction.from_name(row.cell("direction").lower_ascii())
      else fail row.invalid("direction must be entry or exit"),
    plate: plate_text.normalize(row.cell("plate")),
    confidence: parse_confidence(row.cell("confidence"))
      else fail row.invalid("confidence must be a number from 0 to 1"),
  }
}

fn parse_confidence(text: Str) -> Percent? {
  share = try text.to_float()
  if 0.0 <= share <= 1.0 { Percent.of(try (share * 100.0).round().to_int()) } else { none }
}

// Returns where each of these ids is in `all`, and leaves out those that aren't there.
pub fn places_of(ids: [Text], all: [Reading]) -> Map<Text, Size> {
  claim every id, at in result { at < all.size and all[at].id == id }
  claim every reading in all {
    if ids.has(reading.id) { result.has(reading.id) }
  }

  wanted = Set.of(ids)
  var places = Map<Text, Size>()
  for at, reading in all {
    if wanted.has(reading.id) { places[reading.id] = at }
  }

  places
}
