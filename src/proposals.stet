// Gathers the reasons to doubt the pairs that the search chose.
import ./candidates { Candidate }
import ./ledger { Doubt, Proposal }
import ./parked_twice
import ./roster { RosterStay }
import ./rulings { Rulings }
import ./shown_plates
import ./sightings
import ./timeline { Timeline }

// Whether this is one of the four doubts that are found here, and there's reason for it. The stay
// is the one at `at`, and has that score.
pub spec fn applies(
  doubt: Doubt,
  lot: Timeline,
  stays: [RosterStay],
  at: Size,
  score: Int,
) -> Bool {
  match doubt {
    :seen_between => sightings.is_seen_between(lot, stays, stays[at].pair)
    :weak_match => score < 30
    :unsure_plate => shown_plates.is_plate_unsure(lot, stays[at].pair)
    :parked_twice => parked_twice.is_parked_twice(lot, stays, at)
    :outage | :close_rival | :long_stay => false
  }
}

pub fn of(
  lot: Timeline,
  chosen: [Candidate],
  ruled: Rulings,
  long_stay: Duration,
) -> List<Proposal> {
  proved require every one in chosen { ledger.exit_follows_entry(lot.readings, one.pair) }
  proved require ruled.are_on(lot)
  claim result.size == chosen.size
  claim every at, proposal in result {
    proposal.pair == chosen[at].pair
      and proposal.score == chosen[at].score
      and proposal.plate == shown_plates.most_trusted_plate(lot, proposal.pair)
  }

  spec all_stays = roster.every_stay(lot, chosen, ruled, long_stay)
  claim every at, proposal in result {
    every doubt: Doubt {
      proposal.doubts.has(doubt) == applies(doubt, lot, all_stays, at, chosen[at].score)
    }
  }

  stays = roster.of(lot, chosen, ruled, long_stay)
  is_seen_between = sightings.find(lot, stays, chosen.size)
  is_parked_twice = parked_twice.find(lot, stays)
  List.filled_by(chosen.size, at => {
    Candidate { pair, score } = chosen[at]
    shown = shown_plates.pick(lot, pair)
    var doubts = List<Doubt>()
    if is_seen_between[at] { doubts.push(:seen_between) }
    if chosen[at].is_weak() { doubts.push(:weak_match) }
    if not shown.is_sure { doubts.push(:unsure_plate) }
    if is_parked_twice[at] { doubts.push(:parked_twice) }
    Proposal { pair, score, plate: lot.readings[shown.reading].plate, doubts }
  })
}
