// Carries what matching.stet proves of links over to the possible stays that they stand for, and
// what's proved of the roster and its plates' numbers over to the reported stays.
part of pairing

spec fn are_links_of(links: [Link], possible: [Candidate]) -> Bool {
  links.size == possible.size and every index, one in possible {
    links[index].left == one.pair.entry
      and links[index].right == one.pair.exit
      and links[index].score == one.score
  }
}

spec fn places_of(stays: [Candidate], possible: [Candidate]) -> [Size] {
  claim if possible.size <= Size.largest() and every one in stays { possible.has(one) } {
    are_at(stays, result, possible)
  }

  last = stays.last() else return []
  found = possible.find(last) else 0
  place: Size = if found <= Size.largest() { found } else { 0 }
  places_of(stays[..stays.size - 1], possible) + [place]
}

spec fn are_at(stays: [Candidate], places: [Size], possible: [Candidate]) -> Bool {
  stays.size == places.size and every at, place in places { possible.get(place) == stays[at] }
}

proof fn is_the_same_as_its_links(
  stays: [Candidate],
  places: [Size],
  possible: [Candidate],
  links: [Link],
) {
  require are_links_of(links, possible), are_at(stays, places, possible)
  claim matching.is_choice(links, places) == is_pairing(stays, possible)
  claim matching.total(links, places) == total(stays)

  if not stays.is_empty() {
    is_the_same_as_its_links(stays[..stays.size - 1], places[..places.size - 1], possible, links)
  }
}

proof fn scores_no_more(other: [Candidate], best: matching.Matching, possible: [Candidate]) {
  require best.is_certified(), are_links_of(best.links, possible), is_pairing(other, possible)
  claim total(other) <= matching.total(best.links, best.choice())

  is_the_same_as_its_links(other, places_of(other, possible), possible, best.links)
  matching.no_choice_scores_more(best, places_of(other, possible))
}

// What the lemmas below are given: each stay has the right plate and doubts.
spec fn Outcome.is_judged(self, lot: Timeline, rules: Rules, ruled: Rulings) -> Bool {
  ruled.are_on(lot)
    and (every stay in @stays {
      ledger.exit_follows_entry(lot.readings, stay.pair)
        and stay.plate == shown_plates.most_trusted_plate(lot, stay.pair)
    })
    and @has_right_doubts(lot, rules, ruled)
}

proof fn firm_stays_are_clear(outcome: Outcome, lot: Timeline, rules: Rules, ruled: Rulings) {
  require outcome.is_judged(lot, rules, ruled)

  spec all_stays = roster.every_stay(lot, outcome.chosen(), ruled, rules.long_stay)
  claim every at, stay in outcome.stays {
    all_stays[at].pair == stay.pair and lot.numbers.get(stay.plate) == all_stays[at].plate
  }

  claim every at, stay in outcome.stays {
    if stay.is_firm() {
      not sightings.is_seen_between(lot, all_stays, stay.pair)
        and not parked_twice.is_parked_twice(lot, all_stays, at)
        and not shown_plates.is_plate_unsure(lot, stay.pair)
    }
  } by {
    prove not applies(:seen_between, at, outcome, lot, rules, ruled)
    prove not applies(:parked_twice, at, outcome, lot, rules, ruled)
    prove not applies(:unsure_plate, at, outcome, lot, rules, ruled)
  }
}

proof fn overlaps_are_held(outcome: Outcome, lot: Timeline, rules: Rules, ruled: Rulings) {
  require outcome.is_judged(lot, rules, ruled)
  claim outcome.bills_no_overlap(lot)
  claim outcome.bills_no_overlap_with_decided(lot, ruled)

  firm_stays_are_clear(outcome, lot, rules, ruled)
}

proof fn sightings_are_held(outcome: Outcome, lot: Timeline, rules: Rules, ruled: Rulings) {
  require outcome.is_judged(lot, rules, ruled), outcome.places_each_reading_once(lot, ruled)
  claim outcome.bills_over_no_same_plate(lot)
  claim outcome.bills_over_no_fitting_plate(lot)
  claim outcome.bills_over_no_similar_plate(lot, ruled)

  firm_stays_are_clear(outcome, lot, rules, ruled)
  own_stays_are_reported(outcome, lot, rules, ruled)
  unmatched_are_in_no_stay(outcome, lot, rules, ruled)
}

proof fn unmatched_are_in_no_stay(outcome: Outcome, lot: Timeline, rules: Rules, ruled: Rulings) {
  require ruled.are_on(lot), outcome.places_each_reading_once(lot, ruled)
  require every stay in outcome.stays { ledger.exit_follows_entry(lot.readings, stay.pair) }

  spec all_stays = roster.every_stay(lot, outcome.chosen(), ruled, rules.long_stay)
  claim every at in 0..lot.readings.size {
    if outcome.unmatched.has(at) { not sightings.is_in_a_stay(all_stays, at) }
  }
}

proof fn own_stays_are_reported(outcome: Outcome, lot: Timeline, rules: Rules, ruled: Rulings) {
  require outcome.is_judged(lot, rules, ruled)

  spec all_stays = roster.every_stay(lot, outcome.chosen(), ruled, rules.long_stay)
  claim every at, reading in lot.readings {
    if sightings.has_own_stay(all_stays, lot.plate_of[at]) {
      has_visited(reading.plate, outcome, lot, ruled)
    }
  }

  prove every stay in outcome.stays {
    stay.doubts.has(:weak_match) == (stay.score < 30)
      and stay.doubts.has(:long_stay) == (lot.length(stay.pair) > rules.long_stay)
  }
}

proof fn unsure_plates_are_held(outcome: Outcome, lot: Timeline, rules: Rules, ruled: Rulings) {
  require outcome.is_judged(lot, rules, ruled)
  require every stay in outcome.stays { not stay.plate.is_empty() }
  claim outcome.bills_as_corrected(lot)
  claim outcome.bills_only_well_read_plates(lot)
  claim outcome.bills_no_outread_plate(lot)

  firm_stays_are_clear(outcome, lot, rules, ruled)
}

proof fn doubles_are_held(outcome: Outcome, lot: Timeline, rules: Rules, ruled: Rulings) {
  require outcome.is_judged(lot, rules, ruled)
  claim outcome.bills_no_double(lot)
  claim outcome.bills_no_double_of_decided(lot, ruled)

  firm_stays_are_clear(outcome, lot, rules, ruled)
  prove every at, stay in outcome.stays {
    every other_at, other in outcome.stays {
      if stay.is_firm() and other_at != at { not is_double_of(stay, other.plate, other.pair, lot) }
    }
  } by {
    is_a_double_by_number(stay, other.plate, other.pair, lot)
  }

  prove every stay in outcome.stays {
    every other in ruled.stays {
      if stay.is_firm() { not is_double_of(stay, other.plate, other.pair, lot) }
    }
  } by {
    is_a_double_by_number(stay, other.plate, other.pair, lot)
  }
}

proof fn is_a_double_by_number(stay: Stay, shown: Str, other: Pair, lot: Timeline) {
  require ledger.exit_follows_entry(lot.readings, stay.pair)
  require ledger.exit_follows_entry(lot.readings, other)
  require stay.plate == shown_plates.most_trusted_plate(lot, stay.pair)
  claim if is_double_of(stay, shown, other, lot) and lot.numbers.get(shown) is some(plate) {
    overlaps.are_doubles(
      overlaps.as_parked(
        lot,
        stay.pair,
        lot.plate_of[shown_plates.most_trusted_end(lot, stay.pair)],
      ),
      overlaps.as_parked(lot, other, plate),
      lot,
    )
  }
}
