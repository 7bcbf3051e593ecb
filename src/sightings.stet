// Finds the readings which suggest that a car passed a gate during its own stay.
//
// Each rule's spec is above its code, and spells out its own numbers, so that a slip in a constant
// can't change both.
import ./ledger
import ./plates
import ./roster { RosterStay }
import ./timeline { Pair, Timeline }

// The exit's clock may be this far behind the entry's.
const clock_lag = 5m

// Whether `reading` could be the car whose plate was read at `end`.
spec fn may_be_same_car(lot: Timeline, stays: [RosterStay], end: Size, reading: Size) -> Bool {
  lot.readings[reading].plate == lot.readings[end].plate
    or (plates.fits(lot.readings[reading].plate, lot.readings[end].plate)
      and not is_in_a_stay(stays, reading))
    or any near in lot.plates_near(lot.plate_of[end]) {
      near.plate == lot.plate_of[reading]
        and not is_in_sound_stay(stays, reading)
        and (near.difference < 24 or not has_own_stay(stays, near.plate))
    }
}

pub spec fn is_seen_between(lot: Timeline, stays: [RosterStay], pair: Pair) -> Bool {
  any reading in 0..lot.readings.size {
    is_during(lot, reading, pair)
      and (may_be_same_car(lot, stays, pair.entry, reading)
        or may_be_same_car(lot, stays, pair.exit, reading))
  }
}

// Returns, for each of the first `count` stays, whether its car may have passed a gate during it.
pub fn find(lot: Timeline, stays: [RosterStay], count: Size) -> List<Bool> {
  proved require roster.is_on(stays, lot), count <= stays.size
  claim result.size == count
  claim every at, is_seen in result { is_seen == is_seen_between(lot, stays, stays[at].pair) }

  excuses = Excuses.of(lot, stays)
  List.filled_by(count, at => {
    pair = stays[at].pair
    is_seen = lot.plates(pair).any(plate => {
      is_seen_whole(lot, plate, pair, excuses) or is_seen_in_part(lot, plate, pair, excuses)
    })

    // Without this step, the search for the proof only just succeeds.
    prove is_seen == is_seen_between(lot, stays, pair)
    is_seen
  })
}

spec fn is_in_sound_stay(stays: [RosterStay], reading: Size) -> Bool {
  any stay in stays { stay.is_sound and ledger.has_reading(stay.pair, reading) }
}

pub spec fn is_in_a_stay(stays: [RosterStay], reading: Size) -> Bool {
  any stay in stays { ledger.has_reading(stay.pair, reading) }
}

pub spec fn has_own_stay(stays: [RosterStay], plate: Size) -> Bool {
  any stay in stays { stay.shows_known_car and stay.plate == plate }
}

// What the period's stays say of a reading that might otherwise be a sighting.
data Excuses {
  is_explained: List<Bool>,  // By reading: it's in a sound stay.
  is_matched: List<Bool>,    // By reading: it's in any stay.
  known_cars: Set<Size>,     // The plates that have a stay of their own.
}

spec fn Excuses.are_from(self, stays: [RosterStay], lot: Timeline) -> Bool {
  @is_explained.size == lot.readings.size
    and @is_matched.size == lot.readings.size
    and (every reading, is_so in @is_explained { is_so == is_in_sound_stay(stays, reading) })
    and (every reading, is_so in @is_matched { is_so == is_in_a_stay(stays, reading) })
    and every plate: Size { @known_cars.has(plate) == has_own_stay(stays, plate) }
}

fn Excuses.of(lot: Timeline, stays: [RosterStay]) -> Excuses {
  proved require roster.is_on(stays, lot)
  claim result.are_from(stays, lot)

  Excuses {
    is_explained: mark_readings(lot, stays, stay => stay.is_sound),
    is_matched: mark_readings(lot, stays, _ => true),
    known_cars: plates_with_own_stays(stays),
  }
}

// Returns whether each reading is in a stay that `counts`.
fn mark_readings(lot: Timeline, stays: [RosterStay], counts: fn(RosterStay) -> Bool) -> List<Bool> {
  proved require roster.is_on(stays, lot)
  claim result.size == lot.readings.size
  claim every reading, is_marked in result {
    is_marked == any stay in stays { counts(stay) and ledger.has_reading(stay.pair, reading) }
  }

  var is_marked = List.filled(lot.readings.size, false)
  for stay in stays {
    if counts(stay) {
      is_marked[stay.pair.entry] = true
      is_marked[stay.pair.exit] = true
    }
  }

  is_marked
}

// Only a stay that's reported counts, since any two misreads that are alike could be paired.
fn plates_with_own_stays(stays: [RosterStay]) -> Set<Size> {
  claim every plate: Size { result.has(plate) == has_own_stay(stays, plate) }

  var found = Set<Size>()
  for stay in stays {
    if stay.shows_known_car { found.add(stay.plate) }
  }

  found
}

// Whether this plate was read during the stay, or a similar one that isn't explained as another
// car's.
fn is_seen_whole(lot: Timeline, plate: Size, pair: Pair, excuses: Excuses) -> Bool {
  proved require ledger.exit_follows_entry(lot.readings, pair)
  proved require lot.plate_of.has(plate), excuses.is_explained.size == lot.readings.size
  claim result == any reading in 0..lot.readings.size {
    is_during(lot, reading, pair)
      and (lot.plate_of[reading] == plate or any near in lot.plates_near(plate) {
        near.plate == lot.plate_of[reading]
          and not excuses.is_explained[reading]
          and (near.difference < 24 or not excuses.known_cars.has(near.plate))
      })
  }

  if is_read_during(lot, plate, pair, _ => true) { return true }
  for near in lot.plates_near(plate) {
    // A fleet's plates run in sequence, and one car's missed exit mustn't hold all of its peers.
    if near.difference >= plates.other_cost and excuses.known_cars.has(near.plate) { continue }
    if is_read_during(lot, near.plate, pair, other => not excuses.is_explained[other]) {
      return true
    }
  }

  false
}

// Whether an unmatched reading during the stay fits this plate.
fn is_seen_in_part(lot: Timeline, plate: Size, pair: Pair, excuses: Excuses) -> Bool {
  proved require ledger.exit_follows_entry(lot.readings, pair)
  proved require lot.plate_of.has(plate), excuses.is_matched.size == lot.readings.size
  claim result == any reading in 0..lot.readings.size {
    is_during(lot, reading, pair)
      and lot.plates_fitting(plate).has(lot.plate_of[reading])
      and not excuses.is_matched[reading]
  }

  lot.plates_fitting(plate)
    .any(part => is_read_during(lot, part, pair, other => not excuses.is_matched[other]))
}

// A stay's first and last instants count, as do an exit just before it and an entry just after it.
// The car may have only dropped someone off there, and never have parked.
spec fn is_during(lot: Timeline, reading: Size, pair: Pair) -> Bool {
  before = lot.readings[pair.entry].time - lot.readings[reading].time
  after = lot.readings[reading].time - lot.readings[pair.exit].time
  not ledger.has_reading(pair, reading) and match lot.readings[reading].direction {
    :entry => before <= 0s and after <= 5m
    :exit => before <= 5m and after <= 0s
  }
}

// Whether this plate has a reading during the stay that `counts`.
fn is_read_during(lot: Timeline, plate: Size, pair: Pair, counts: fn(Size) -> Bool) -> Bool {
  proved require ledger.exit_follows_entry(lot.readings, pair)
  claim result == any reading in 0..lot.readings.size {
    lot.plate_of[reading] == plate and is_during(lot, reading, pair) and counts(reading)
  }

  arrival = lot.readings[pair.entry].time
  departure = lot.readings[pair.exit].time
  lot.readings_between(plate, arrival - clock_lag, departure + clock_lag).any(other => {
    time = lot.readings[other].time
    is_inside = match lot.readings[other].direction {
      :entry => time >= arrival
      :exit => time <= departure
    }

    is_inside and not pair.has(other) and counts(other)
  })
}
