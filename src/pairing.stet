// Pairs arrivals with departures across the whole period.
part guarantees, proofs/pairing

import ./candidates { Candidate }
import ./ledger { Doubt, Rules, Stay }
import ./matching { Link }
import ./overlaps
import ./parked_twice
import ./plates
import ./proposals
import ./readings { Reading }
import ./roster
import ./rulings { Rulings }
import ./shown_plates
import ./sightings
import ./timeline { Pair, Timeline }

// Two ways to pair the period are about equally good if their totals are at most this far apart.
// It's under what one confused character costs when both gates were sure.
const margin = 10

pub data Outcome {
  stays: List<Stay>,        // In order of their entries.
  rivals: List<Candidate>,  // Pairings that weren't chosen, but are about as good.
  unmatched: List<Size>,
}

// Pairs the readings that aren't in a decided stay.
//
// Its claims follow the numbered rules of NOTES.md, and guarantees.stet spells out the longer ones.
// Rule 12 is claimed of `passages.set_aside`, and rules 13 and 15 are only tested.
pub fn pair_up(lot: Timeline, rules: Rules, ruled: Rulings = Rulings {}) -> Outcome {
  proved require ruled.are_on(lot)

  // Rule 1: each reading is in exactly one stay, decided or not, or is listed once as unmatched.
  claim result.places_each_reading_once(lot, ruled)

  // Rule 2: a stay is an entry and a later exit.
  claim every stay in result.stays { ledger.exit_follows_entry(lot.readings, stay.pair) }

  // Rules 3, 4 and 5: no firm stay spans an outage, shares a reading with a rival or is long.
  claim result.bills_only_what_is_safe(lot, rules)

  // Rule 4: the stays are the best way to pair the period, and any that's about as good is
  // reviewed. The possible stays score as they would with no rulings.
  spec all_possible =
    candidates.find(lot, rules.long_stay).filter(one => ruled.leave_open(one.pair, lot))
  claim is_pairing(result.chosen(), all_possible)
  claim result.has_highest_total(all_possible)
  claim result.reviews_close_pairings(all_possible)

  // Rule 6: a stay costs what the tariff says. tariff.stet claims that leaving sooner costs no
  // more.
  claim every stay in result.stays { ledger.is_timed_right(lot.readings, stay) }
  claim every stay in result.stays { stay.fee == rules.tariff.fee(stay.minutes) }

  // Rule 7: no firm stay overlaps another of its plate. `rulings.of` claims that of two decided
  // bills.
  claim result.bills_no_overlap(lot)
  claim result.bills_no_overlap_with_decided(lot, ruled)

  // Rule 8: a firm stay's plate passed no gate during it, and neither left up to five minutes
  // before it nor entered up to five minutes after.
  claim result.bills_over_no_same_plate(lot)

  // Rule 9: nor did an unmatched reading that fits either of its plates, or is similar to either.
  claim result.bills_over_no_fitting_plate(lot)
  claim result.bills_over_no_similar_plate(lot, ruled)

  // Rule 10: no firm stay has a double.
  claim result.bills_no_double(lot)
  claim result.bills_no_double_of_decided(lot, ruled)

  // Rule 11: no stay or rival was rejected, or has a decided stay's reading. main.stet claims the
  // rest.
  claim every stay in result.stays { ruled.leave_open(stay.pair, lot) }
  claim every rival in result.rivals { ruled.leave_open(rival.pair, lot) }

  // Rule 14: a firm stay with a corrected reading bills the plate that the reviewer gave.
  claim result.bills_as_corrected(lot)

  // The rule on the plate that a stay shows, and two harms that it mustn't do.
  claim every stay in result.stays {
    stay.plate == shown_plates.most_trusted_plate(lot, stay.pair)
  }

  claim result.bills_only_well_read_plates(lot)
  claim result.bills_no_outread_plate(lot)

  // README.md's table of doubts: a stay lists just those that apply, and is firm if none does.
  claim result.has_right_doubts(lot, rules, ruled)
  claim result.bills_just_the_undoubted(lot, rules, ruled)

  possible = candidates.find_open(lot, rules.long_stay, ruled)
  (chosen, rivals) = choose(lot.readings.size, possible)
  judged = ledger.judge_all(
    lot.readings,
    proposals.of(lot, chosen, ruled, rules.long_stay),
    rivals.map(rival => rival.pair),
    rules,
    ruled.decided_pairs(),
  )
  outcome = Outcome { stays: judged.stays, rivals, unmatched: judged.unmatched }
  prove outcome.chosen() == chosen
  prove every at, stay in outcome.stays { as_candidate(stay) == chosen[at] }
  prove outcome.has_right_doubts(lot, rules, ruled)
  prove every at, stay in outcome.stays {
    stay.is_firm() or applies(stay.doubts[0], at, outcome, lot, rules, ruled)
  }

  prove every stay in outcome.stays {
    stay.plate == shown_plates.most_trusted_plate(lot, stay.pair)
  }

  proof {
    overlaps_are_held(outcome, lot, rules, ruled)
    sightings_are_held(outcome, lot, rules, ruled)
    doubles_are_held(outcome, lot, rules, ruled)
    unsure_plates_are_held(outcome, lot, rules, ruled)
  }

  outcome
}

spec fn has_rising_entries(chosen: [Candidate]) -> Bool {
  every at, one in chosen {
    every earlier in 0..at { chosen[earlier].pair.entry < one.pair.entry }
  }
}

// Returns the best way to pair the period, and its rivals.
fn choose(reading_count: Size, possible: [Candidate]) -> (List<Candidate>, List<Candidate>) {
  claim if candidates.is_in_entry_order(possible) { has_rising_entries(result.0) }
  claim is_pairing(result.0, possible) and every rival in result.1 { possible.has(rival) }
  claim every other: List<Candidate> {
    if is_pairing(other, possible) { total(other) <= total(result.0) }
  }

  claim every other: List<Candidate> {
    if is_about_as_good(other, result.0, possible) {
      every one in other { result.0.has(one) or result.1.has(one) }
    }
  }

  // A stay that scores more than the margin can't just be left out.
  claim every other: List<Candidate> {
    if is_about_as_good(other, result.0, possible) {
      every one in result.0 {
        one.score <= 10 or any taken in other { clash(taken, one) }
      }
    }
  }

  links = possible.map(one => Link { left: one.pair.entry, right: one.pair.exit, score: one.score })
  best = matching.best(reading_count, links)
  places = best.chosen()
  chosen = places.map(link => possible[link])
  found = best.rivals(margin)
  rivals = found.map(rival => possible[rival.link])

  proof is_the_same_as_its_links(chosen, places, possible, best.links)
  prove every other: List<Candidate> {
    if is_pairing(other, possible) { total(other) <= total(chosen) }
  } by {
    // Any pairing is a choice of links, with the same total.
    scores_no_more(other, best, possible)
  }

  prove every other: List<Candidate> {
    if is_about_as_good(other, chosen, possible) {
      every one in other { chosen.has(one) or rivals.has(one) }
    }
  } by {
    spec taken = places_of(other, possible)
    is_the_same_as_its_links(other, taken, possible, best.links)
    prove every index in taken { not best.is_ruled_out(index, margin) }
  }

  prove every other: List<Candidate> {
    if is_about_as_good(other, chosen, possible) {
      every one in chosen {
        one.score <= 10 or any taken in other { clash(taken, one) }
      }
    }
  } by {
    prove every one in chosen {
      one.score <= 10 or any taken in other { clash(taken, one) }
    } by {
      if every taken in other { not clash(taken, one) } {
        scores_no_more(other + [one], best, possible)
      }
    }
  }

  (chosen, rivals)
}
