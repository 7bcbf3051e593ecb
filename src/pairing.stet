// Pairs arrivals with departures across the whole period.
import ./candidates { Candidate }
import ./ledger { Doubt, Rules, Stay }
import ./matching { Link }
import ./proposals
import ./readings { Reading }
import ./timeline { Timeline }

// Two ways to pair the period are about equally good if their totals are at most this far apart.
// It's under what one confused character costs when both gates were sure.
const margin = 10

pub data Outcome {
  stays: List<Stay>,        // In order of their entries.
  rivals: List<Candidate>,  // Pairings that weren't chosen, but are about as good.
  unmatched: List<Size>,
}

spec fn as_candidate(stay: Stay) -> Candidate { Candidate { pair: stay.pair, score: stay.score } }

spec fn applies(doubt: Doubt, stay: Stay, outcome: Outcome, lot: Timeline, rules: Rules) -> Bool {
  chosen = outcome.stays.map(other => as_candidate(other))
  ledger.applies(doubt, lot.readings, stay.pair, outcome.rivals.map(rival => rival.pair), rules)
    or proposals.applies(doubt, lot, chosen, rules.long_stay, as_candidate(stay))
}

spec fn is_well_read(plate: Str, reading: Reading) -> Bool {
  plate == reading.plate and not plate.has('?') and reading.confidence >= 50
}

pub fn pair_up(lot: Timeline, rules: Rules) -> Outcome {
  // Each reading is in exactly one stay, or else is listed once as unmatched.
  claim every reading in 0..lot.readings.size {
    result.stays.count(stay => ledger.has_reading(stay.pair, reading))
        + result.unmatched.count(listed => listed == reading)
      == 1
  }

  claim every stay in result.stays { ledger.exit_follows_entry(lot.readings, stay.pair) }
  claim every stay in result.stays { ledger.is_timed_right(lot.readings, stay) }
  claim every stay in result.stays { stay.fee == rules.tariff.fee(stay.minutes) }
  claim every stay in result.stays {
    if stay.is_firm() {
      ledger.is_safe_to_bill(lot.readings, stay.pair, result.rivals.map(rival => rival.pair), rules)
    }
  }

  // A stay lists just the doubts that apply to it, and is firm if none does.
  claim every stay in result.stays {
    every doubt: Doubt {
      stay.doubts.has(doubt) == applies(doubt, stay, result, lot, rules)
    }
  }

  claim every stay in result.stays {
    stay.is_firm() == every doubt: Doubt { not applies(doubt, stay, result, lot, rules) }
  }

  // However high the limit on long stays is, no bill covers a time when its plate passed a gate.
  claim every stay in result.stays {
    every reading in lot.readings {
      if stay.is_firm() and reading.plate == stay.plate {
        reading.time <= lot.readings[stay.pair.entry].time
          or reading.time >= lot.readings[stay.pair.exit].time
      }
    }
  }

  claim every stay in result.stays { stay.plate == proposals.most_trusted_plate(lot, stay.pair) }

  // Nobody is billed under a plate that neither gate read in full, with fair confidence.
  claim every stay in result.stays {
    if stay.is_firm() {
      is_well_read(stay.plate, lot.readings[stay.pair.entry])
        or is_well_read(stay.plate, lot.readings[stay.pair.exit])
    }
  }

  possible = candidates.find(lot, rules.long_stay)
  links = possible.map(one => Link { left: one.pair.entry, right: one.pair.exit, score: one.score })
  best = matching.best(lot.readings.size, links)
  chosen = best.chosen().map(link => possible[link])
  rivals = best.rivals(margin).map(rival => possible[rival.link])

  settled = ledger.settle(
    lot.readings,
    proposals.of(lot, chosen, rules.long_stay),
    rivals.map(rival => rival.pair),
    rules,
  )
  outcome = Outcome { stays: settled.stays, rivals, unmatched: settled.unmatched }
  prove outcome.stays.map(stay => as_candidate(stay)) == chosen
  prove every stay in outcome.stays {
    stay.is_firm() or applies(stay.doubts[0], stay, outcome, lot, rules)
  }

  outcome
}
