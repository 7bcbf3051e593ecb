// Looks for reasons to doubt the pairs that the search chose.
import ./candidates { Candidate }
import ./ledger { Doubt, Proposal }
import ./timeline { Pair, Timeline }

// A stay that scores less than this isn't billed automatically.
const firm_score = 30

pub fn of(lot: Timeline, chosen: [Candidate], long_stay: Duration) -> List<Proposal> {
  var is_explained = List.filled(lot.readings.size, false)
  for Candidate { pair, score } in chosen {
    if score >= firm_score and lot.length(pair) <= long_stay {
      is_explained[pair.entry] = true
      is_explained[pair.exit] = true
    }
  }

  chosen.map(Candidate { pair, score } => {
    var doubts = List<Doubt>()
    if is_seen_between(lot, pair, is_explained) { doubts.push(:seen_between) }
    if score < firm_score { doubts.push(:weak_match) }
    Proposal { pair, score, plate: lot.readings[pair.entry].plate, doubts }
  })
}

// Whether the stay is interrupted by a reading of one of its own plates, or by one of a similar
// plate that isn't explained as another car's.
fn is_seen_between(lot: Timeline, pair: Pair, is_explained: [Bool]) -> Bool {
  for plate in lot.plates(pair) {
    for near in lot.plates_near(plate) {
      for other in lot.readings_during(near.plate, pair) {
        if (near.plate == plate or not is_explained[other]) and lot.interrupts(other, pair) {
          return true
        }
      }
    }
  }

  false
}
