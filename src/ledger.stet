// Decides which of the proposed stays are billed. Whatever the search proposes, the rules that
// protect drivers are applied here.
import ./outages { Outage }
import ./readings { Reading }
import ./tariff { Money, Tariff }
import ./timeline { Pair }

// Why a stay goes to review.
pub type Doubt =
  | outage        // A gate was out of order during it.
  | close_rival   // Another pairing of one of its readings is about as good.
  | long_stay     // It may be two visits, with the readings between them missed.
  | seen_between  // The car may have passed a gate during it.
  | weak_match    // Its score is low.
  | unsure_plate  // It isn't clear whom to bill.
  | parked_twice  // It and another stay may be one visit.

pub data Rules { tariff: Tariff, outages: List<Outage>, long_stay: Duration }

pub data Proposal { pair: Pair, score: Int, plate: Text, doubts: List<Doubt> }
pub data Stay { pair: Pair, score: Int, plate: Text, doubts: List<Doubt>, minutes: Int, fee: Money }

pub fn Stay.is_firm(self) -> Bool { @doubts.is_empty() }

pub data Ledger { stays: List<Stay>, unmatched: List<Size> }

pub spec fn has_reading(pair: Pair, reading: Int) -> Bool {
  pair.entry == reading or pair.exit == reading
}

pub spec fn exit_follows_entry(all: [Reading], pair: Pair) -> Bool {
  pair.entry < all.size
    and pair.exit < all.size
    and all[pair.entry].direction == :entry
    and all[pair.exit].direction == :exit
    and all[pair.entry].time < all[pair.exit].time
}

pub spec fn is_safe_to_bill(all: [Reading], pair: Pair, rivals: [Pair], rules: Rules) -> Bool {
  arrival = all[pair.entry].time
  departure = all[pair.exit].time
  departure - arrival <= rules.long_stay
    and (every outage in rules.outages {
      outage.start > departure or (outage.end is some(end) and end < arrival)
    })
    and (every rival in rivals {
      not has_reading(rival, pair.entry) and not has_reading(rival, pair.exit)
    })
}

// Whether this is one of the three doubts that are found here, and there's reason for it.
pub spec fn applies(
  doubt: Doubt,
  all: [Reading],
  pair: Pair,
  rivals: [Pair],
  rules: Rules,
) -> Bool {
  arrival = all[pair.entry].time
  departure = all[pair.exit].time
  match doubt {
    :outage => any outage in rules.outages {
      outage.start <= departure and (outage.end is not some(end) or arrival <= end)
    }
    :close_rival => any rival in rivals {
      has_reading(rival, pair.entry) or has_reading(rival, pair.exit)
    }
    :long_stay => departure - arrival > rules.long_stay
    :seen_between | :weak_match | :unsure_plate | :parked_twice => false
  }
}

pub spec fn is_timed_right(all: [Reading], stay: Stay) -> Bool {
  micros = (all[stay.pair.exit].time - all[stay.pair.entry].time).micros()
  (stay.minutes - 1) * 60_000_000 < micros <= stay.minutes * 60_000_000
}

// A stay lists all that speaks against it, and is firm just when nothing does.
spec fn is_judged_right(
  all: [Reading],
  proposal: Proposal,
  stay: Stay,
  rivals: [Pair],
  rules: Rules,
) -> Bool {
  stay.pair == proposal.pair
    and stay.score == proposal.score
    and stay.plate == proposal.plate
    and exit_follows_entry(all, stay.pair)
    and is_timed_right(all, stay)
    and (every doubt: Doubt {
      stay.doubts.has(doubt)
        == (proposal.doubts.has(doubt) or applies(doubt, all, stay.pair, rivals, rules))
    })
    and stay.is_firm()
      == (proposal.doubts.is_empty() and is_safe_to_bill(all, stay.pair, rivals, rules))
}

// `decided_pairs` are those of the stays that reviewers billed or waived.
pub fn judge_all(
  all: [Reading],
  proposals: [Proposal],
  rivals: [Pair],
  rules: Rules,
  decided_pairs: [Pair] = [],
) -> Ledger {
  // Each reading is in exactly one stay, or else is listed once as unmatched.
  claim every reading in 0..all.size {
    result.stays.count(stay => has_reading(stay.pair, reading))
        + decided_pairs.count(pair => has_reading(pair, reading))
        + result.unmatched.count(listed => listed == reading)
      == 1
  }

  // Every proposal becomes a stay.
  claim result.stays.size == proposals.size
  claim every at, stay in result.stays { is_judged_right(all, proposals[at], stay, rivals, rules) }
  claim every stay in result.stays { stay.fee == rules.tariff.fee(stay.minutes) }

  contested = readings_in(rivals)
  var stays = List<Stay>(), is_used = List.filled(all.size, false)
  for done, pair in decided_pairs {
    invariant every reading in 0..all.size {
      decided_pairs[..done].count(one => has_reading(one, reading))
        == if is_used[reading] { 1 } else { 0 }
    }

    use_up(all, pair, edit is_used)
  }

  for done, proposal in proposals {
    invariant stays.size == done

    // A reading is marked just when it's in one stay, of either kind.
    invariant every reading in 0..all.size {
      stays.count(stay => has_reading(stay.pair, reading))
          + decided_pairs.count(pair => has_reading(pair, reading))
        == if is_used[reading] { 1 } else { 0 }
    }

    use_up(all, proposal.pair, edit is_used)
    stays.push(judge(all, proposal, contested, rules))
  }

  var unmatched = List<Size>()
  for reading in 0..all.size {
    invariant every other in 0..all.size {
      unmatched.count(listed => listed == other)
        == if other < reading and not is_used[other] { 1 } else { 0 }
    }

    if not is_used[reading] { unmatched.push(reading) }
  }

  Ledger { stays, unmatched }
}

fn use_up(all: [Reading], pair: Pair, edit is_used: [Bool]) {
  if not timeline.is_in_order(all, pair) { panic("a stay's exit doesn't follow its entry") }
  if is_used[pair.entry] or is_used[pair.exit] { panic("a reading is in two stays") }
  is_used[pair.entry] = true
  is_used[pair.exit] = true
}

pub fn readings_in(pairs: [Pair]) -> Set<Size> {
  claim every reading: Size {
    result.has(reading) == any pair in pairs { has_reading(pair, reading) }
  }

  var found = Set<Size>()
  for pair in pairs {
    found.add(pair.entry)
    found.add(pair.exit)
  }

  found
}

fn judge(all: [Reading], proposal: Proposal, contested: Set<Size>, rules: Rules) -> Stay {
  pair = proposal.pair
  arrival = all[pair.entry].time
  departure = all[pair.exit].time
  var doubts = List<Doubt>()
  if outages.any_between(rules.outages, arrival, departure) { doubts.push(:outage) }
  if contested.has(pair.entry) or contested.has(pair.exit) { doubts.push(:close_rival) }
  if departure - arrival > rules.long_stay { doubts.push(:long_stay) }
  doubts.extend(proposal.doubts)

  minutes = tariff.started_minutes(departure - arrival)
  fee = rules.tariff.fee(minutes)
  Stay { pair, score: proposal.score, plate: proposal.plate, doubts, minutes, fee }
}
