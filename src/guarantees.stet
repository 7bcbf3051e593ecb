// What the claims of `pair_up` mean, in the order of the rules in NOTES.md. To bill a stay here is
// to make it firm.
part of pairing

spec fn as_candidate(stay: Stay) -> Candidate { Candidate { pair: stay.pair, score: stay.score } }

spec fn Outcome.chosen(self) -> [Candidate] { @stays.map(stay => as_candidate(stay)) }

// Rule 1.
spec fn Outcome.places_each_reading_once(self, lot: Timeline, ruled: Rulings) -> Bool {
  every reading in 0..lot.readings.size {
    @stays.count(stay => ledger.has_reading(stay.pair, reading))
        + ruled.stays.count(stay => ledger.has_reading(stay.pair, reading))
        + @unmatched.count(listed => listed == reading)
      == 1
  }
}

// Rules 3, 4 and 5.
spec fn Outcome.bills_only_what_is_safe(self, lot: Timeline, rules: Rules) -> Bool {
  every stay in @stays {
    if stay.is_firm() {
      ledger.is_safe_to_bill(lot.readings, stay.pair, @rivals.map(rival => rival.pair), rules)
    }
  }
}

// Rule 4. No way to pair the possible stays has a higher total.
spec fn Outcome.has_highest_total(self, possible: [Candidate]) -> Bool {
  every other: List<Candidate> {
    if is_pairing(other, possible) { total(other) <= total(@chosen()) }
  }
}

// Rule 4. If another way is about as good, then each stay that's only in that one is listed as a
// rival, and each that's only in this one goes to review.
spec fn Outcome.reviews_close_pairings(self, possible: [Candidate]) -> Bool {
  every other: List<Candidate> {
    if is_about_as_good(other, @chosen(), possible) {
      (every one in other { @chosen().has(one) or @rivals.has(one) })
        and every stay in @stays { other.has(as_candidate(stay)) or not stay.is_firm() }
    }
  }
}

// A way to pair the period is some of the possible stays, of which no two share a reading.
spec fn is_pairing(stays: [Candidate], possible: [Candidate]) -> Bool {
  (every one in stays { possible.has(one) }) and every at, one in stays {
    every earlier in stays[..at] { not clash(earlier, one) }
  }
}

spec fn clash(a: Candidate, b: Candidate) -> Bool {
  ledger.has_reading(a.pair, b.pair.entry) or ledger.has_reading(a.pair, b.pair.exit)
}

spec fn total(stays: [Candidate]) -> Int { stays.sum(one => one.score) }

spec fn is_about_as_good(other: [Candidate], chosen: [Candidate], possible: [Candidate]) -> Bool {
  is_pairing(other, possible) and total(other) >= total(chosen) - 10
}

// Rule 7. A car can't be parked twice at once, so nobody pays twice for the same time, even if a
// doubtful stay is billed after its review.
spec fn Outcome.bills_no_overlap(self, lot: Timeline) -> Bool {
  every at, stay in @stays {
    every other_at, other in @stays {
      if stay.is_firm() and other_at != at and other.plate == stay.plate {
        are_apart(stay.pair, other.pair, lot)
      }
    }
  }
}

// Rule 7. Nobody is billed automatically for a time that a reviewer has billed them for, or waived.
spec fn Outcome.bills_no_overlap_with_decided(self, lot: Timeline, ruled: Rulings) -> Bool {
  every stay in @stays {
    every other in ruled.stays {
      if stay.is_firm() and other.plate == stay.plate { are_apart(stay.pair, other.pair, lot) }
    }
  }
}

spec fn are_apart(pair: Pair, other: Pair, lot: Timeline) -> Bool {
  lot.readings[other.exit].time <= lot.readings[pair.entry].time
    or lot.readings[other.entry].time >= lot.readings[pair.exit].time
}

// Rule 8. However high the limit on long stays is, no bill covers a time when its plate passed a
// gate, even if that's the bill's first or last instant, or the exit's clock is five minutes
// behind.
spec fn Outcome.bills_over_no_same_plate(self, lot: Timeline) -> Bool {
  every stay in @stays {
    every at, reading in lot.readings {
      if stay.is_firm() and reading.plate == stay.plate {
        ledger.has_reading(stay.pair, at) or is_well_outside(reading, stay, lot)
      }
    }
  }
}

// The reading was before or after the stay, even if the exit's clock is up to five minutes behind.
spec fn is_well_outside(reading: Reading, stay: Stay, lot: Timeline) -> Bool {
  before = lot.readings[stay.pair.entry].time - reading.time
  after = reading.time - lot.readings[stay.pair.exit].time
  match reading.direction {
    :entry => before > 0s or after > 5m
    :exit => before > 5m or after > 0s
  }
}

// Rule 9. No bill covers a time when a car that's in no stay passed a gate, if what was read of its
// plate fits the plate at either end.
spec fn Outcome.bills_over_no_fitting_plate(self, lot: Timeline) -> Bool {
  every stay in @stays {
    every at, reading in lot.readings {
      if stay.is_firm() and @unmatched.has(at) and fits_an_end(reading, stay, lot) {
        is_well_outside(reading, stay, lot)
      }
    }
  }
}

spec fn fits_an_end(reading: Reading, stay: Stay, lot: Timeline) -> Bool {
  plates.fits(reading.plate, lot.readings[stay.pair.entry].plate)
    or plates.fits(reading.plate, lot.readings[stay.pair.exit].plate)
}

// Rule 9. Nor if its plate is similar to either, unless the reports show that there's such a car.
spec fn Outcome.bills_over_no_similar_plate(self, lot: Timeline, ruled: Rulings) -> Bool {
  every stay in @stays {
    every at, reading in lot.readings {
      if stay.is_firm() and @unmatched.has(at) and is_near_an_end(at, stay, lot) {
        is_well_outside(reading, stay, lot) or has_visited(reading.plate, self, lot, ruled)
      }
    }
  }
}

spec fn is_near_an_end(reading: Size, stay: Stay, lot: Timeline) -> Bool {
  overlaps.is_alike(lot, lot.plate_of[stay.pair.entry], lot.plate_of[reading])
    or overlaps.is_alike(lot, lot.plate_of[stay.pair.exit], lot.plate_of[reading])
}

// Whether the reports show that a car with this plate came and went.
spec fn has_visited(plate: Str, outcome: Outcome, lot: Timeline, ruled: Rulings) -> Bool {
  (any decided_stay in ruled.stays { decided_stay.plate == plate }) or any stay in outcome.stays {
    lot.readings[stay.pair.entry].plate == plate
      and lot.readings[stay.pair.exit].plate == plate
      and not stay.doubts.has(:weak_match)
      and not stay.doubts.has(:long_stay)
  }
}

// Rule 10. No visit is billed if it may be another stay's, read a second time under a similar
// plate, whatever plates the reviewers gave to either.
spec fn Outcome.bills_no_double(self, lot: Timeline) -> Bool {
  every at, stay in @stays {
    every other_at, other in @stays {
      if stay.is_firm() and other_at != at { not is_double_of(stay, other.plate, other.pair, lot) }
    }
  }
}

// Rule 10. That's so even once a reviewer has billed or waived the other stay.
spec fn Outcome.bills_no_double_of_decided(self, lot: Timeline, ruled: Rulings) -> Bool {
  every stay in @stays {
    every other in ruled.stays {
      if stay.is_firm() { not is_double_of(stay, other.plate, other.pair, lot) }
    }
  }
}

// Whether the two plates are the same, or near enough to be paired. A blank is like no plate.
spec fn are_alike(plate: Str, other: Str, lot: Timeline) -> Bool {
  not plate.is_empty()
    and not other.is_empty()
    and (plate == other
      or (lot.numbers.get(plate) is some(first)
        and lot.numbers.get(other) is some(second)
        and overlaps.is_alike(lot, first, second)))
}

// Whether the plate is like the one that a stay shows, or one that a gate read at either end of it.
spec fn is_like_stay(plate: Str, shown: Str, pair: Pair, lot: Timeline) -> Bool {
  are_alike(plate, shown, lot)
    or are_alike(plate, lot.readings[pair.entry].gate_plate(), lot)
    or are_alike(plate, lot.readings[pair.exit].gate_plate(), lot)
}

// `other` is a stay of any kind, and `shown` is its plate.
spec fn is_double_of(stay: Stay, shown: Str, other: Pair, lot: Timeline) -> Bool {
  opaque
  not are_over_a_minute_apart(stay.pair.entry, other.entry, lot)
    and not are_over_a_minute_apart(stay.pair.exit, other.exit, lot)
    and (is_like_stay(stay.plate, shown, other, lot)
      or is_like_stay(lot.readings[stay.pair.entry].gate_plate(), shown, other, lot)
      or is_like_stay(lot.readings[stay.pair.exit].gate_plate(), shown, other, lot))
}

spec fn are_over_a_minute_apart(a: Size, b: Size, lot: Timeline) -> Bool {
  gap = lot.readings[a].time - lot.readings[b].time
  gap > 60s or gap < -60s
}

// Rule 14. Nobody is billed for a stay where a reviewer saw another plate in a gate's photo.
spec fn Outcome.bills_as_corrected(self, lot: Timeline) -> Bool {
  every stay in @stays {
    every at, reading in lot.readings {
      if stay.is_firm() and ledger.has_reading(stay.pair, at) and reading.is_corrected() {
        stay.plate == reading.plate
      }
    }
  }
}

// The plate that's shown. Nobody is billed under a plate that neither gate read in full, with fair
// confidence.
spec fn Outcome.bills_only_well_read_plates(self, lot: Timeline) -> Bool {
  every stay in @stays {
    if stay.is_firm() {
      is_well_read(stay.plate, lot.readings[stay.pair.entry])
        or is_well_read(stay.plate, lot.readings[stay.pair.exit])
    }
  }
}

spec fn is_well_read(plate: Str, reading: Reading) -> Bool {
  plate == reading.plate
    and not plate.is_empty()
    and not plate.has('?')
    and reading.confidence >= 50
}

// The plate that's shown. Nobody, however often they park here, is billed for a stay where a gate
// was clearly surer of another plate.
spec fn Outcome.bills_no_outread_plate(self, lot: Timeline) -> Bool {
  every stay in @stays {
    every at, reading in lot.readings {
      if stay.is_firm() and ledger.has_reading(stay.pair, at) and not reading.plate.has('?') {
        is_read_about_as_well(stay.plate, reading, stay.pair, lot)
      }
    }
  }
}

// Whether a gate read this plate at one end, with nearly as much confidence as `other` or more.
spec fn is_read_about_as_well(plate: Str, other: Reading, pair: Pair, lot: Timeline) -> Bool {
  any at, reading in lot.readings {
    ledger.has_reading(pair, at)
      and reading.plate == plate
      and reading.confidence > other.confidence - 15
  }
}

// The doubts. Each stay lists just those that apply to it.
spec fn Outcome.has_right_doubts(self, lot: Timeline, rules: Rules, ruled: Rulings) -> Bool {
  every at, stay in @stays {
    every doubt: Doubt {
      stay.doubts.has(doubt) == applies(doubt, at, self, lot, rules, ruled)
    }
  }
}

// The doubts. A stay is firm just when none applies, so a run can't hold every stay to be safe.
spec fn Outcome.bills_just_the_undoubted(
  self,
  lot: Timeline,
  rules: Rules,
  ruled: Rulings,
) -> Bool {
  every at, stay in @stays {
    stay.is_firm() == every doubt: Doubt { not applies(doubt, at, self, lot, rules, ruled) }
  }
}

// Whether there's reason for this doubt about the stay at `at`.
spec fn applies(
  doubt: Doubt,
  at: Size,
  outcome: Outcome,
  lot: Timeline,
  rules: Rules,
  ruled: Rulings,
) -> Bool {
  rivals = outcome.rivals.map(rival => rival.pair)
  stays = roster.every_stay(lot, outcome.chosen(), ruled, rules.long_stay)
  ledger.applies(doubt, lot.readings, outcome.stays[at].pair, rivals, rules)
    or proposals.applies(doubt, lot, stays, at, outcome.stays[at].score)
}
