// Looks for reasons to doubt the pairs that the search chose.
import ./candidates { Candidate }
import ./ledger { Doubt, Proposal }
import ./overlaps { Parked }
import ./plates
import ./roster { RosterStay }
import ./rulings { Rulings }
import ./shown_plates { is_plate_unsure, most_trusted_plate }
import ./timeline { Pair, Timeline }

// A stay that scores less than this isn't billed automatically.
const firm_score = 30

// The exit's clock may be this far behind the entry's.
const clock_lag = 5m

// The spec functions spell out their numbers, so that a slip in a constant can't change them too.

// Whether the reading is in a decided stay, or one that's neither weak nor long.
pub spec fn is_in_sound_stay(
  lot: Timeline,
  chosen: [Candidate],
  ruled: Rulings,
  long_stay: Duration,
  reading: Size,
) -> Bool {
  ruled.has_reading(reading) or any one in chosen {
    ledger.has_reading(one.pair, reading) and one.score >= 30 and lot.length(one.pair) <= long_stay
  }
}

pub spec fn is_in_a_stay(chosen: [Candidate], ruled: Rulings, reading: Size) -> Bool {
  ruled.has_reading(reading) or any one in chosen { ledger.has_reading(one.pair, reading) }
}

// Whether the plate is in a decided stay's row, or at both ends of one that's neither weak nor
// long.
pub spec fn has_own_stay(
  lot: Timeline,
  chosen: [Candidate],
  ruled: Rulings,
  long_stay: Duration,
  plate: Size,
) -> Bool {
  (any decided in ruled.stays { lot.numbers.get(decided.plate) == plate }) or any one in chosen {
    lot.plate_of[one.pair.entry] == plate
      and lot.plate_of[one.pair.exit] == plate
      and one.score >= 30
      and lot.length(one.pair) <= long_stay
  }
}

// A stay's first and last instants count, as do an exit just before it and an entry just after it.
// The car may have only dropped someone off there, and never have parked.
pub spec fn is_during(lot: Timeline, reading: Size, pair: Pair) -> Bool {
  before = lot.readings[pair.entry].time - lot.readings[reading].time
  after = lot.readings[reading].time - lot.readings[pair.exit].time
  not ledger.has_reading(pair, reading) and match lot.readings[reading].direction {
    :entry => before <= 0s and after <= 5m
    :exit => before <= 5m and after <= 0s
  }
}

// Whether `reading` could be the car whose plate was read at `end`.
pub spec fn may_be_same_car(
  lot: Timeline,
  chosen: [Candidate],
  ruled: Rulings,
  long_stay: Duration,
  end: Size,
  reading: Size,
) -> Bool {
  lot.readings[reading].plate == lot.readings[end].plate
    or (plates.fits(lot.readings[reading].plate, lot.readings[end].plate)
      and not is_in_a_stay(chosen, ruled, reading))
    or any near in lot.plates_near(lot.plate_of[end]) {
      near.plate == lot.plate_of[reading]
        and not is_in_sound_stay(lot, chosen, ruled, long_stay, reading)
        and (near.difference < 24 or not has_own_stay(lot, chosen, ruled, long_stay, near.plate))
    }
}

pub spec fn all_parked(lot: Timeline, stays: [RosterStay]) -> [Parked] {
  stays.map(stay => overlaps.as_parked(lot, stay.pair, stay.plate))
}

// Whether this is one of the four doubts that are found here, and there's reason for it.
pub spec fn applies(
  doubt: Doubt,
  lot: Timeline,
  chosen: [Candidate],
  ruled: Rulings,
  long_stay: Duration,
  at: Size,
) -> Bool {
  one = chosen[at]
  stays = roster.every_stay(lot, chosen, ruled)
  match doubt {
    :seen_between => any reading in 0..lot.readings.size {
      is_during(lot, reading, one.pair)
        and (may_be_same_car(lot, chosen, ruled, long_stay, one.pair.entry, reading)
          or may_be_same_car(lot, chosen, ruled, long_stay, one.pair.exit, reading))
    }
    :weak_match => one.score < 30
    :unsure_plate => is_plate_unsure(lot, one.pair)
    :parked_twice => overlaps.is_parked_twice(all_parked(lot, stays), at, lot)
    :outage | :close_rival | :long_stay => false
  }
}

pub fn of(
  lot: Timeline,
  chosen: [Candidate],
  ruled: Rulings,
  long_stay: Duration,
) -> List<Proposal> {
  proved require every one in chosen { ledger.exit_follows_entry(lot.readings, one.pair) }
  proved require ruled.are_on(lot)
  claim result.size == chosen.size
  claim every at, proposal in result {
    proposal.pair == chosen[at].pair
      and proposal.score == chosen[at].score
      and proposal.plate == most_trusted_plate(lot, proposal.pair)
  }

  claim every at, proposal in result {
    every doubt: Doubt {
      proposal.doubts.has(doubt) == applies(doubt, lot, chosen, ruled, long_stay, at)
    }
  }

  is_explained = explained_readings(lot, chosen, ruled, long_stay)
  is_matched = matched_readings(lot, chosen, ruled)
  known_cars = plates_with_own_stays(lot, chosen, ruled, long_stay)
  stays = roster.of(lot, chosen, ruled)
  is_parked_twice =
    overlaps.find_parked_twice(stays.map(stay => Parked.of(lot, stay.pair, stay.plate)), lot)
  List.filled_by(chosen.size, at => {
    Candidate { pair, score } = chosen[at]
    var doubts = List<Doubt>()
    is_seen = lot.plates(pair).any(plate => {
      is_seen_between(lot, plate, pair, is_explained, known_cars)
        or is_partly_seen_between(lot, plate, pair, is_matched)
    })

    // Without this step, the search for the proof only just succeeds.
    prove is_seen == applies(:seen_between, lot, chosen, ruled, long_stay, at)
    if is_seen { doubts.push(:seen_between) }
    if score < firm_score { doubts.push(:weak_match) }
    shown = shown_plates.pick(lot, pair)
    if not shown.is_sure { doubts.push(:unsure_plate) }
    if is_parked_twice[at] { doubts.push(:parked_twice) }
    Proposal { pair, score, plate: lot.readings[shown.reading].plate, doubts }
  })
}

// Whether the stay is neither weak nor long.
fn is_sound(lot: Timeline, one: Candidate, long_stay: Duration) -> Bool {
  one.score >= firm_score and lot.length(one.pair) <= long_stay
}

fn explained_readings(
  lot: Timeline,
  chosen: [Candidate],
  ruled: Rulings,
  long_stay: Duration,
) -> List<Bool> {
  proved require every one in chosen { ledger.exit_follows_entry(lot.readings, one.pair) }
  claim result.size == lot.readings.size
  claim every reading, is_explained in result {
    is_explained == is_in_sound_stay(lot, chosen, ruled, long_stay, reading)
  }

  var is_explained = decided_readings(lot, ruled)
  for one in chosen {
    if is_sound(lot, one, long_stay) {
      is_explained[one.pair.entry] = true
      is_explained[one.pair.exit] = true
    }
  }

  is_explained
}

fn matched_readings(lot: Timeline, chosen: [Candidate], ruled: Rulings) -> List<Bool> {
  proved require every one in chosen { ledger.exit_follows_entry(lot.readings, one.pair) }
  claim result.size == lot.readings.size
  claim every reading, is_matched in result { is_matched == is_in_a_stay(chosen, ruled, reading) }

  var is_matched = decided_readings(lot, ruled)
  for Candidate { pair, .. } in chosen {
    is_matched[pair.entry] = true
    is_matched[pair.exit] = true
  }

  is_matched
}

fn decided_readings(lot: Timeline, ruled: Rulings) -> List<Bool> {
  claim result.size == lot.readings.size
  claim every reading, is_decided in result { is_decided == ruled.has_reading(reading) }

  var is_decided = List.filled(lot.readings.size, false)
  for stay in ruled.stays {
    is_decided[stay.pair.entry] = true
    is_decided[stay.pair.exit] = true
  }

  is_decided
}

// Only a stay that's reported counts, since any two misreads that are alike could be paired.
fn plates_with_own_stays(
  lot: Timeline,
  chosen: [Candidate],
  ruled: Rulings,
  long_stay: Duration,
) -> Set<Size> {
  proved require every one in chosen { ledger.exit_follows_entry(lot.readings, one.pair) }
  claim every plate: Size {
    result.has(plate) == has_own_stay(lot, chosen, ruled, long_stay, plate)
  }

  var found = Set.of(ruled.stays.map(stay => lot.number_of(stay.plate)))
  for one in chosen {
    plate = lot.plate_of[one.pair.entry]
    if plate == lot.plate_of[one.pair.exit] and is_sound(lot, one, long_stay) { found.add(plate) }
  }

  found
}

// Whether this plate was read during the stay, or a similar one that isn't explained as another
// car's.
fn is_seen_between(
  lot: Timeline,
  plate: Size,
  pair: Pair,
  is_explained: [Bool],
  known_cars: Set<Size>,
) -> Bool {
  proved require ledger.exit_follows_entry(lot.readings, pair)
  proved require lot.plate_of.has(plate), is_explained.size == lot.readings.size
  claim result == any reading in 0..lot.readings.size {
    is_during(lot, reading, pair)
      and (lot.plate_of[reading] == plate or any near in lot.plates_near(plate) {
        near.plate == lot.plate_of[reading]
          and not is_explained[reading]
          and (near.difference < 24 or not known_cars.has(near.plate))
      })
  }

  if is_read_during(lot, plate, pair, _ => true) { return true }
  for near in lot.plates_near(plate) {
    // A fleet's plates run in sequence, and one car's missed exit mustn't hold all of its peers.
    if near.difference >= plates.other_cost and known_cars.has(near.plate) { continue }
    if is_read_during(lot, near.plate, pair, other => not is_explained[other]) { return true }
  }

  false
}

// Whether an unmatched reading during the stay fits this plate.
fn is_partly_seen_between(lot: Timeline, plate: Size, pair: Pair, is_matched: [Bool]) -> Bool {
  proved require ledger.exit_follows_entry(lot.readings, pair)
  proved require lot.plate_of.has(plate), is_matched.size == lot.readings.size
  claim result == any reading in 0..lot.readings.size {
    is_during(lot, reading, pair)
      and lot.plates_fitting(plate).has(lot.plate_of[reading])
      and not is_matched[reading]
  }

  lot.plates_fitting(plate)
    .any(part => is_read_during(lot, part, pair, other => not is_matched[other]))
}

// Whether this plate has a reading during the stay that `counts`.
fn is_read_during(lot: Timeline, plate: Size, pair: Pair, counts: fn(Size) -> Bool) -> Bool {
  proved require ledger.exit_follows_entry(lot.readings, pair)
  claim result == any reading in 0..lot.readings.size {
    lot.plate_of[reading] == plate and is_during(lot, reading, pair) and counts(reading)
  }

  arrival = lot.readings[pair.entry].time
  departure = lot.readings[pair.exit].time
  lot.readings_between(plate, arrival - clock_lag, departure + clock_lag).any(other => {
    time = lot.readings[other].time
    is_inside = match lot.readings[other].direction {
      :entry => time >= arrival
      :exit => time <= departure
    }

    is_inside and not pair.has(other) and counts(other)
  })
}
