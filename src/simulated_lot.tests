// A made-up lot whose true visits are known, to see what would really be billed.
import random { Rng }
import ./ledger { Rules }
import ./outages { Outage }
import ./pairing
import ./readings { Direction, Reading }
import ./samples
import ./timeline { Timeline }

const miss_rate = 0.03
const misread_rate = 0.08
const characters = "ABCDEFGHIKLMNOPRSTZ0123456789"

// A reading's id is the number of its visit.
data Lot { seen: List<Reading> = [], plate_of_visit: List<Text> = [], outages: List<Outage> = [] }

fn any_character(edit rng: Rng) -> Char { Char(characters[rng.below(characters.size)]) }

// Mostly a listed confusion, where the plate has such a character.
fn misread(plate: Str, edit rng: Rng) -> Text {
  var spelling = plate.char_list()
  at = rng.below(spelling.size)
  confusions = samples.confusions()
  match rng.below(10) {
    0 => spelling[at] = any_character(edit rng)
    1 => _ = spelling.remove(at)
    2 => spelling[at] = '?'
    else => for step in 0..spelling.size {
      edit character = spelling[(at + step) % plate.size]
      character = rng.choice(confusions.lookalikes_of(character)) else continue
      break
    }
  }

  spelling.map(character => "{character}").join("")
}

fn Lot.pass_gate(edit self, plate: Str, direction: Direction, time: Moment, edit rng: Rng) {
  if rng.chance(miss_rate) or outages.any_between(@outages, time, time) { return }
  is_misread = rng.chance(misread_rate)
  @seen.push(Reading {
    id: "{@plate_of_visit.size - 1}",
    time,
    time_text: "",
    direction,
    plate: if is_misread { misread(plate, edit rng) } else { "{plate}" },
    confidence: if is_misread { 35 + rng.below(50) } else { 75 + rng.below(26) },
  })
}

// Three weeks of 300 commuters, a tenth of whose plates look like another's. Some stays are short,
// some are overnight, and the gates are out for one evening.
fn simulate_lot(seed: Int) -> Lot {
  var rng = random.new(seed), cars = List<Text>()
  while cars.size < 300 {
    plate = if cars.size % 20 == 19 {
      misread(cars[cars.size - 1], edit rng)
    } else {
      List.filled_by(7, _ => "{any_character(edit rng)}").join("")
    }

    if not plate.contains("?") { cars.push_unique(plate) }
  }

  evening = Moment.epoch() + 24h * 9 + 17h
  var lot = Lot { outages: [Outage { start: evening, end: evening + 1h }] }
  for plate in cars {
    var left_at = Moment.epoch()
    for day in 0..21 {
      arrival = Moment.epoch() + 24h * day + 6h + 1s * rng.below(3 * 3600)
      if arrival <= left_at or rng.chance(0.3) { continue }
      hours = match rng.below(50) {
        0 => 32
        1..=5 => 1 + rng.below(6)
        else => 8 + rng.below(3)
      }

      left_at = arrival + 1h * hours + 1s * rng.below(3600)
      lot.plate_of_visit.push(plate)
      lot.pass_gate(plate, :entry, arrival, edit rng)
      lot.pass_gate(plate, :exit, left_at, edit rng)
    }
  }

  lot.seen.sort_by(reading => reading.time)
  lot
}

test "most visits are billed, and hardly any wrongly" {
  var visits = 0, billed = 0, doubtful = 0, mispaired = 0, wrong_plate = 0, merged_days = 0
  for seed in 0..10 {
    lot = simulate_lot(seed)
    rules = Rules { ..samples.rules(), outages: lot.outages }
    visits += lot.plate_of_visit.size
    for stay in pairing.pair_up(Timeline.new(lot.seen, samples.confusions()), rules).stays {
      if not stay.is_firm() {
        doubtful += 1
        continue
      }

      billed += 1
      arrived = lot.seen[stay.pair.entry].id.to_int() else panic("an id is a number")
      left = lot.seen[stay.pair.exit].id.to_int() else panic("an id is a number")
      if arrived != left {
        mispaired += 1
        if lot.plate_of_visit[arrived] == lot.plate_of_visit[left] { merged_days += 1 }
      } else if stay.plate != lot.plate_of_visit[arrived] {
        wrong_plate += 1
      }
    }
  }

  expect merged_days == 0
  expect billed * 100 >= visits * 85 and doubtful * 100 <= visits * 7

  // Some mistakes can't be seen, as when a gate misses one car and takes its lookalike for it.
  expect (mispaired + wrong_plate) * 1000 <= billed
}

// One driver's drop-offs, 1 to 15 hours apart. Each takes up to three minutes.
test "no two drop-offs are billed as a stay, with the exit's clock up to 5 minutes behind" (
  seed: u32,
) {
  var rng = random.new(seed), seen = List<Reading>(), arrival = Moment.epoch()
  lag = 30s * rng.below(11)
  for visit in 0..2 + rng.below(10) {
    arrival += 1h * (1 + rng.below(15))
    entry = Reading {
      id: "{visit}",
      time: arrival,
      time_text: "",
      direction: :entry,
      plate: "AB12CDE",
      confidence: 75 + rng.below(26),
    }

    seen += [entry, Reading { ..entry, time: arrival + 30s * rng.below(7) - lag, direction: :exit }]
  }

  seen.sort_by(reading => reading.time)
  for stay in pairing.pair_up(Timeline.new(seen, samples.confusions()), samples.rules()).stays {
    expect not stay.is_firm() or seen[stay.pair.entry].id == seen[stay.pair.exit].id
  }
}

// One driver comes once a day, and the gates often make the same mistake at one end or the other.
// On the last day there are two visits, with that mistake between them.
test "two visits aren't billed as one, however often the misread between them has happened" (
  seed: u32,
) {
  var rng = random.new(seed), seen = List<Reading>()
  plate = List.filled_by(7, _ => "{any_character(edit rng)}").join("")
  mistake = misread(plate, edit rng)
  last_day = 1 + rng.below(5)
  var passages = List<(Int, Direction, Text)>()  // The first part is the hour.
  for day in 0..last_day {
    misread_end = rng.below(3)
    passages.push((24 * day + 8, :entry, if misread_end == 0 { mistake } else { plate }))
    passages.push((24 * day + 17, :exit, if misread_end == 1 { mistake } else { plate }))
  }

  morning = 24 * last_day + 7
  missed_end = rng.below(3)
  passages.push((morning, :entry, plate))
  if missed_end != 0 { passages.push((morning + 4, :exit, mistake)) }
  if missed_end != 1 { passages.push((morning + 8, :entry, mistake)) }
  passages.push((morning + 10, :exit, plate))
  for (hour, direction, spelling) in passages {
    time = Moment.epoch() + 1h * hour
    confidence = 50 + rng.below(51)
    seen.push(Reading { id: "{hour}", time, time_text: "", direction, plate: spelling, confidence })
  }

  for stay in pairing.pair_up(Timeline.new(seen, samples.confusions()), samples.rules()).stays {
    expect not stay.is_firm() or stay.pair.exit == stay.pair.entry + 1
  }
}

test "a visit that both gates read twice, with one mistake, is never billed twice" (seed: u32) {
  var rng = random.new(seed), seen = List<Reading>()
  plate = List.filled_by(7, _ => "{any_character(edit rng)}").join("")
  mistake = misread(plate, edit rng)
  for (direction, hour) in [(Direction.entry, 7), (Direction.exit, 8 + rng.below(10))] {
    for spelling in [plate, mistake] {
      time = Moment.epoch() + 1h * hour + 10s * rng.below(7)
      confidence = 50 + rng.below(51)
      seen.push(Reading { id: "0", time, time_text: "", direction, plate: spelling, confidence })
    }
  }

  seen.sort_by(reading => reading.time)
  outcome = pairing.pair_up(Timeline.new(seen, samples.confusions()), samples.rules())
  expect outcome.stays.count(stay => stay.is_firm()) <= 1
}
