// Lists every stay of the period in one shape, whether the search chose it or a reviewer decided
// it. A stay's doubts depend on the others only through this list.
import ./candidates { Candidate }
import ./ledger
import ./rulings { DecidedStay, Rulings }
import ./shown_plates
import ./timeline { Pair, Timeline }

pub data RosterStay {
  pair: Pair,
  plate: Size,  // The one that it shows, which for a decided stay is the one in its row.
}

pub spec fn is_on(stays: [RosterStay], lot: Timeline) -> Bool {
  every stay in stays {
    ledger.exit_follows_entry(lot.readings, stay.pair) and stay.plate < lot.numbers.size
  }
}

// The chosen stays come first, so each has the same place in both lists.
pub spec fn every_stay(lot: Timeline, chosen: [Candidate], ruled: Rulings) -> [RosterStay] {
  chosen.map(one => as_chosen(lot, one)) + ruled.stays.map(stay => as_decided(lot, stay))
}

spec fn as_chosen(lot: Timeline, one: Candidate) -> RosterStay {
  RosterStay { pair: one.pair, plate: lot.plate_of[shown_plates.most_trusted_end(lot, one.pair)] }
}

spec fn as_decided(lot: Timeline, stay: DecidedStay) -> RosterStay {
  RosterStay { pair: stay.pair, plate: lot.numbers[stay.plate] }
}

pub fn of(lot: Timeline, chosen: [Candidate], ruled: Rulings) -> List<RosterStay> {
  proved require every one in chosen { ledger.exit_follows_entry(lot.readings, one.pair) }
  proved require ruled.are_on(lot)
  claim result == every_stay(lot, chosen, ruled) and is_on(result, lot)

  chosen.map(one => of_chosen(lot, one)) + ruled.stays.map(stay => of_decided(lot, stay))
}

fn of_chosen(lot: Timeline, one: Candidate) -> RosterStay {
  RosterStay { pair: one.pair, plate: lot.plate_of[shown_plates.pick(lot, one.pair).reading] }
}

fn of_decided(lot: Timeline, stay: DecidedStay) -> RosterStay {
  RosterStay { pair: stay.pair, plate: lot.number_of(stay.plate) }
}
