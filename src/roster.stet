// Lists every stay of the period in one shape, whether the search chose it or a reviewer decided
// it. A stay's doubts depend on the others only through this list.
//
// Each spec is above its code, and is kept apart from it, so that one slip can't change both.
import ./candidates { Candidate }
import ./ledger
import ./rulings { DecidedStay, Rulings }
import ./shown_plates
import ./timeline { Pair, Timeline }

pub data RosterStay {
  pair: Pair,
  plate: Size,            // The one that it shows. A decided stay shows the one in its row.
  is_sound: Bool,         // It's decided, or is neither weak nor long.
  shows_known_car: Bool,  // It's decided, or is sound and has its plate at both ends.
}

pub spec fn is_on(stays: [RosterStay], lot: Timeline) -> Bool {
  every stay in stays {
    ledger.exit_follows_entry(lot.readings, stay.pair) and stay.plate < lot.numbers.size
  }
}

// The chosen stays come first, so each has the same place in both lists.
pub spec fn every_stay(
  lot: Timeline,
  chosen: [Candidate],
  ruled: Rulings,
  long_stay: Duration,
) -> [RosterStay] {
  require every one in chosen { ledger.exit_follows_entry(lot.readings, one.pair) }
  require ruled.are_on(lot)
  claim result.size == chosen.size + ruled.stays.size and is_on(result, lot)
  claim every at, one in chosen { result[at] == as_chosen(lot, one, long_stay) }
  claim every at, stay in ruled.stays { result[chosen.size + at] == as_decided(lot, stay) }
  claim every stay in result {
    (any one in chosen { one.pair == stay.pair })
      or any other in ruled.stays { other.pair == stay.pair }
  }

  chosen.map(one => as_chosen(lot, one, long_stay)) + ruled.stays.map(stay => as_decided(lot, stay))
}

pub fn of(
  lot: Timeline,
  chosen: [Candidate],
  ruled: Rulings,
  long_stay: Duration,
) -> List<RosterStay> {
  proved require every one in chosen { ledger.exit_follows_entry(lot.readings, one.pair) }
  proved require ruled.are_on(lot)
  claim result == every_stay(lot, chosen, ruled, long_stay)

  chosen.map(one => of_chosen(lot, one, long_stay)) + ruled.stays.map(stay => of_decided(lot, stay))
}

spec fn as_chosen(lot: Timeline, one: Candidate, long_stay: Duration) -> RosterStay {
  is_sound = one.score >= 30 and lot.length(one.pair) <= long_stay
  RosterStay {
    pair: one.pair,
    plate: lot.plate_of[shown_plates.most_trusted_end(lot, one.pair)],
    is_sound,
    shows_known_car: is_sound and lot.plate_of[one.pair.entry] == lot.plate_of[one.pair.exit],
  }
}

fn of_chosen(lot: Timeline, one: Candidate, long_stay: Duration) -> RosterStay {
  is_sound = not one.is_weak() and lot.length(one.pair) <= long_stay
  RosterStay {
    pair: one.pair,
    plate: lot.plate_of[shown_plates.pick(lot, one.pair).reading],
    is_sound,
    shows_known_car: is_sound and lot.plate_of[one.pair.entry] == lot.plate_of[one.pair.exit],
  }
}

spec fn as_decided(lot: Timeline, stay: DecidedStay) -> RosterStay {
  plate = lot.numbers[stay.plate]
  RosterStay { pair: stay.pair, plate, is_sound: true, shows_known_car: true }
}

fn of_decided(lot: Timeline, stay: DecidedStay) -> RosterStay {
  plate = lot.number_of(stay.plate)
  RosterStay { pair: stay.pair, plate, is_sound: true, shows_known_car: true }
}
