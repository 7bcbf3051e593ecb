// Pairs arrivals with departures across the whole period.
part proofs/pairing

import ./candidates { Candidate }
import ./ledger { Doubt, Rules, Stay }
import ./matching { Link }
import ./overlaps
import ./parked_twice
import ./plates
import ./proposals
import ./readings { Reading }
import ./roster
import ./rulings { Rulings }
import ./shown_plates
import ./sightings
import ./timeline { Pair, Timeline }

// Two ways to pair the period are about equally good if their totals are at most this far apart.
// It's under what one confused character costs when both gates were sure.
const margin = 10

pub data Outcome {
  stays: List<Stay>,        // In order of their entries.
  rivals: List<Candidate>,  // Pairings that weren't chosen, but are about as good.
  unmatched: List<Size>,
}

// A way to pair the period is some of the possible stays, of which no two share a reading.
spec fn is_pairing(stays: [Candidate], possible: [Candidate]) -> Bool {
  (every one in stays { possible.has(one) }) and every at, one in stays {
    every earlier in stays[..at] { not clash(earlier, one) }
  }
}

spec fn clash(a: Candidate, b: Candidate) -> Bool {
  ledger.has_reading(a.pair, b.pair.entry) or ledger.has_reading(a.pair, b.pair.exit)
}

spec fn total(stays: [Candidate]) -> Int { stays.sum(one => one.score) }

spec fn is_about_as_good(other: [Candidate], chosen: [Candidate], possible: [Candidate]) -> Bool {
  is_pairing(other, possible) and total(other) >= total(chosen) - 10
}

spec fn as_candidate(stay: Stay) -> Candidate { Candidate { pair: stay.pair, score: stay.score } }

spec fn Outcome.chosen(self) -> [Candidate] { @stays.map(stay => as_candidate(stay)) }

// Whether there's reason for this doubt about the stay at `at`.
spec fn applies(
  doubt: Doubt,
  at: Size,
  outcome: Outcome,
  lot: Timeline,
  rules: Rules,
  ruled: Rulings,
) -> Bool {
  rivals = outcome.rivals.map(rival => rival.pair)
  stays = roster.every_stay(lot, outcome.chosen(), ruled, rules.long_stay)
  ledger.applies(doubt, lot.readings, outcome.stays[at].pair, rivals, rules)
    or proposals.applies(doubt, lot, stays, at, outcome.stays[at].score)
}

spec fn is_well_read(plate: Str, reading: Reading) -> Bool {
  plate == reading.plate
    and not plate.is_empty()
    and not plate.has('?')
    and reading.confidence >= 50
}

// Whether a gate read this plate at one end, with nearly as much confidence as `other` or more.
spec fn is_read_about_as_well(plate: Str, other: Reading, pair: Pair, lot: Timeline) -> Bool {
  any at, reading in lot.readings {
    ledger.has_reading(pair, at)
      and reading.plate == plate
      and reading.confidence > other.confidence - 15
  }
}

// The reading was before or after the stay, even if the exit's clock is up to five minutes behind.
spec fn is_well_outside(reading: Reading, stay: Stay, lot: Timeline) -> Bool {
  before = lot.readings[stay.pair.entry].time - reading.time
  after = reading.time - lot.readings[stay.pair.exit].time
  match reading.direction {
    :entry => before > 0s or after > 5m
    :exit => before > 5m or after > 0s
  }
}

spec fn fits_an_end(reading: Reading, stay: Stay, lot: Timeline) -> Bool {
  plates.fits(reading.plate, lot.readings[stay.pair.entry].plate)
    or plates.fits(reading.plate, lot.readings[stay.pair.exit].plate)
}

spec fn is_near_an_end(reading: Size, stay: Stay, lot: Timeline) -> Bool {
  overlaps.is_alike(lot, lot.plate_of[stay.pair.entry], lot.plate_of[reading])
    or overlaps.is_alike(lot, lot.plate_of[stay.pair.exit], lot.plate_of[reading])
}

// Whether the reports show that a car with this plate came and went.
spec fn has_visited(plate: Str, outcome: Outcome, lot: Timeline, ruled: Rulings) -> Bool {
  (any decided_stay in ruled.stays { decided_stay.plate == plate }) or any stay in outcome.stays {
    lot.readings[stay.pair.entry].plate == plate
      and lot.readings[stay.pair.exit].plate == plate
      and not stay.doubts.has(:weak_match)
      and not stay.doubts.has(:long_stay)
  }
}

// Whether the two plates are the same, or near enough to be paired. A blank is like no plate.
spec fn are_alike(plate: Str, other: Str, lot: Timeline) -> Bool {
  not plate.is_empty()
    and not other.is_empty()
    and (plate == other
      or (lot.numbers.get(plate) is some(first)
        and lot.numbers.get(other) is some(second)
        and overlaps.is_alike(lot, first, second)))
}

// Whether the plate is like the one that a stay shows, or one that a gate read at either end of it.
spec fn is_like_stay(plate: Str, shown: Str, pair: Pair, lot: Timeline) -> Bool {
  are_alike(plate, shown, lot)
    or are_alike(plate, lot.readings[pair.entry].gate_plate(), lot)
    or are_alike(plate, lot.readings[pair.exit].gate_plate(), lot)
}

// `other` is a stay of any kind, and `shown` is its plate.
spec fn is_double_of(stay: Stay, shown: Str, other: Pair, lot: Timeline) -> Bool {
  opaque
  not are_over_a_minute_apart(stay.pair.entry, other.entry, lot)
    and not are_over_a_minute_apart(stay.pair.exit, other.exit, lot)
    and (is_like_stay(stay.plate, shown, other, lot)
      or is_like_stay(lot.readings[stay.pair.entry].gate_plate(), shown, other, lot)
      or is_like_stay(lot.readings[stay.pair.exit].gate_plate(), shown, other, lot))
}

spec fn are_over_a_minute_apart(a: Size, b: Size, lot: Timeline) -> Bool {
  gap = lot.readings[a].time - lot.readings[b].time
  gap > 60s or gap < -60s
}

// Pairs the readings that aren't in a decided stay.
pub fn pair_up(lot: Timeline, rules: Rules, ruled: Rulings = Rulings {}) -> Outcome {
  proved require ruled.are_on(lot)

  // Each reading is in exactly one stay, decided or not, or else is listed once as unmatched.
  claim every reading in 0..lot.readings.size {
    result.stays.count(stay => ledger.has_reading(stay.pair, reading))
        + ruled.stays.count(stay => ledger.has_reading(stay.pair, reading))
        + result.unmatched.count(listed => listed == reading)
      == 1
  }

  claim every stay in result.stays { ledger.exit_follows_entry(lot.readings, stay.pair) }
  claim every stay in result.stays { ledger.is_timed_right(lot.readings, stay) }
  claim every stay in result.stays { stay.fee == rules.tariff.fee(stay.minutes) }
  claim every stay in result.stays {
    if stay.is_firm() {
      ledger.is_safe_to_bill(lot.readings, stay.pair, result.rivals.map(rival => rival.pair), rules)
    }
  }

  // No stay or rival was rejected, or has a decided stay's reading.
  claim every stay in result.stays { ruled.leave_open(stay.pair, lot) }
  claim every rival in result.rivals { ruled.leave_open(rival.pair, lot) }

  // No way to pair the possible stays has a higher total. They score as they would with no rulings.
  spec all_possible =
    candidates.find(lot, rules.long_stay).filter(one => ruled.leave_open(one.pair, lot))
  claim is_pairing(result.chosen(), all_possible)
  claim every other: List<Candidate> {
    if is_pairing(other, all_possible) { total(other) <= total(result.chosen()) }
  }

  // If another way is about as good, then each stay that's only in that one is listed as a rival,
  // and each that's only in this one goes to review.
  claim every other: List<Candidate> {
    if is_about_as_good(other, result.chosen(), all_possible) {
      (every one in other { result.chosen().has(one) or result.rivals.has(one) })
        and every stay in result.stays { other.has(as_candidate(stay)) or not stay.is_firm() }
    }
  }

  // A stay lists just the doubts that apply to it, and is firm if none does.
  claim every at, stay in result.stays {
    every doubt: Doubt {
      stay.doubts.has(doubt) == applies(doubt, at, result, lot, rules, ruled)
    }
  }

  claim every at, stay in result.stays {
    stay.is_firm() == every doubt: Doubt { not applies(doubt, at, result, lot, rules, ruled) }
  }

  // However high the limit on long stays is, no bill covers a time when its plate passed a gate,
  // even if that's the bill's first or last instant, or the exit's clock is five minutes behind.
  claim every stay in result.stays {
    every at, reading in lot.readings {
      if stay.is_firm() and reading.plate == stay.plate {
        ledger.has_reading(stay.pair, at) or is_well_outside(reading, stay, lot)
      }
    }
  }

  // Nor does a bill cover a time when a car that's in no stay passed a gate, if what was read of
  // its plate fits the plate at either end.
  claim every stay in result.stays {
    every at, reading in lot.readings {
      if stay.is_firm() and result.unmatched.has(at) and fits_an_end(reading, stay, lot) {
        is_well_outside(reading, stay, lot)
      }
    }
  }

  // Or if its plate is similar to either, unless the reports show that there's such a car.
  claim every stay in result.stays {
    every at, reading in lot.readings {
      if stay.is_firm() and result.unmatched.has(at) and is_near_an_end(at, stay, lot) {
        is_well_outside(reading, stay, lot) or has_visited(reading.plate, result, lot, ruled)
      }
    }
  } by {
    own_stays_are_reported(result, lot, rules, ruled)
  }

  // A car can't be parked twice at once, so nobody pays twice for the same time, even if a doubtful
  // stay is billed after its review.
  claim every at, stay in result.stays {
    every other_at, other in result.stays {
      if stay.is_firm() and other_at != at and other.plate == stay.plate {
        lot.readings[other.pair.exit].time <= lot.readings[stay.pair.entry].time
          or lot.readings[other.pair.entry].time >= lot.readings[stay.pair.exit].time
      }
    }
  }

  // Nobody is billed automatically for a time that a reviewer has billed them for, or waived.
  claim every stay in result.stays {
    every decided_stay in ruled.stays {
      if stay.is_firm() and decided_stay.plate == stay.plate {
        lot.readings[decided_stay.pair.exit].time <= lot.readings[stay.pair.entry].time
          or lot.readings[decided_stay.pair.entry].time >= lot.readings[stay.pair.exit].time
      }
    }
  }

  // Nor is a visit billed if it may be another stay's, read a second time under a similar plate,
  // whatever plates the reviewers gave to either.
  claim every at, stay in result.stays {
    every other_at, other in result.stays {
      if stay.is_firm() and other_at != at { not is_double_of(stay, other.plate, other.pair, lot) }
    }
  } by {
    doubles_are_held(result, lot, rules, ruled)
  }

  claim every stay in result.stays {
    every decided_stay in ruled.stays {
      if stay.is_firm() {
        not is_double_of(stay, decided_stay.plate, decided_stay.pair, lot)
      }
    }
  } by {
    doubles_are_held(result, lot, rules, ruled)
  }

  claim every stay in result.stays {
    stay.plate == shown_plates.most_trusted_plate(lot, stay.pair)
  }

  // Nobody is billed under a plate that neither gate read in full, with fair confidence.
  claim every stay in result.stays {
    if stay.is_firm() {
      is_well_read(stay.plate, lot.readings[stay.pair.entry])
        or is_well_read(stay.plate, lot.readings[stay.pair.exit])
    }
  }

  // Nor for a stay where a reviewer saw another plate in a gate's photo.
  claim every stay in result.stays {
    every at, reading in lot.readings {
      if stay.is_firm() and ledger.has_reading(stay.pair, at) and reading.is_corrected() {
        stay.plate == reading.plate
      }
    }
  }

  // Nor, however often they park here, for one where a gate was clearly surer of another plate.
  claim every stay in result.stays {
    every at, reading in lot.readings {
      if stay.is_firm() and ledger.has_reading(stay.pair, at) and not reading.plate.has('?') {
        is_read_about_as_well(stay.plate, reading, stay.pair, lot)
      }
    }
  }

  possible = candidates.find_open(lot, rules.long_stay, ruled)
  (chosen, rivals) = choose(lot.readings.size, possible)
  judged = ledger.judge_all(
    lot.readings,
    proposals.of(lot, chosen, ruled, rules.long_stay),
    rivals.map(rival => rival.pair),
    rules,
    ruled.decided_pairs(),
  )
  outcome = Outcome { stays: judged.stays, rivals, unmatched: judged.unmatched }
  prove outcome.chosen() == chosen
  prove every at, stay in outcome.stays { as_candidate(stay) == chosen[at] }
  prove every at, stay in outcome.stays {
    every doubt: Doubt {
      stay.doubts.has(doubt) == applies(doubt, at, outcome, lot, rules, ruled)
    }
  }

  prove every at, stay in outcome.stays {
    stay.is_firm() or applies(stay.doubts[0], at, outcome, lot, rules, ruled)
  }

  prove every stay in outcome.stays {
    stay.plate == shown_plates.most_trusted_plate(lot, stay.pair)
  }

  spec all_stays = roster.every_stay(lot, chosen, ruled, rules.long_stay)
  prove every at in 0..lot.readings.size {
    if outcome.unmatched.has(at) { not sightings.is_in_a_stay(all_stays, at) }
  }

  outcome
}

spec fn has_rising_entries(chosen: [Candidate]) -> Bool {
  every at, one in chosen {
    every earlier in 0..at { chosen[earlier].pair.entry < one.pair.entry }
  }
}

// Returns the best way to pair the period, and its rivals.
fn choose(reading_count: Size, possible: [Candidate]) -> (List<Candidate>, List<Candidate>) {
  claim if candidates.is_in_entry_order(possible) { has_rising_entries(result.0) }
  claim is_pairing(result.0, possible) and every rival in result.1 { possible.has(rival) }
  claim every other: List<Candidate> {
    if is_pairing(other, possible) { total(other) <= total(result.0) }
  }

  claim every other: List<Candidate> {
    if is_about_as_good(other, result.0, possible) {
      every one in other { result.0.has(one) or result.1.has(one) }
    }
  }

  // A stay that scores more than the margin can't just be left out.
  claim every other: List<Candidate> {
    if is_about_as_good(other, result.0, possible) {
      every one in result.0 {
        one.score <= 10 or any taken in other { clash(taken, one) }
      }
    }
  }

  links = possible.map(one => Link { left: one.pair.entry, right: one.pair.exit, score: one.score })
  best = matching.best(reading_count, links)
  places = best.chosen()
  chosen = places.map(link => possible[link])
  found = best.rivals(margin)
  rivals = found.map(rival => possible[rival.link])

  proof is_the_same_as_its_links(chosen, places, possible, best.links)
  prove every other: List<Candidate> {
    if is_pairing(other, possible) { total(other) <= total(chosen) }
  } by {
    // Any pairing is a choice of links, with the same total.
    scores_no_more(other, best, possible)
  }

  prove every other: List<Candidate> {
    if is_about_as_good(other, chosen, possible) {
      every one in other { chosen.has(one) or rivals.has(one) }
    }
  } by {
    spec taken = places_of(other, possible)
    is_the_same_as_its_links(other, taken, possible, best.links)
    prove every index in taken { not best.is_ruled_out(index, margin) }
  }

  prove every other: List<Candidate> {
    if is_about_as_good(other, chosen, possible) {
      every one in chosen {
        one.score <= 10 or any taken in other { clash(taken, one) }
      }
    }
  } by {
    prove every one in chosen {
      one.score <= 10 or any taken in other { clash(taken, one) }
    } by {
      if every taken in other { not clash(taken, one) } {
        scores_no_more(other + [one], best, possible)
      }
    }
  }

  (chosen, rivals)
}
