// Looks for reasons to doubt the pairs that the search chose.
import ./candidates { Candidate }
import ./ledger { Doubt, Proposal }
import ./plates
import ./readings { Reading }
import ./timeline { Pair, Timeline }

// A stay that scores less than this isn't billed automatically.
const firm_score = 30

// These are in points of confidence, from 0 to 100.
const least_confidence = 50   // For the plate that's billed.
const least_lead = 15         // Over the other end's plate, if they differ.
const known_plate_bonus = 30  // For a plate that has a clear stay in the period.

pub fn of(lot: Timeline, chosen: [Candidate], long_stay: Duration) -> List<Proposal> {
  var is_explained = List.filled(lot.readings.size, false)
  for Candidate { pair, score } in chosen {
    if score >= firm_score and lot.length(pair) <= long_stay {
      is_explained[pair.entry] = true
      is_explained[pair.exit] = true
    }
  }

  known_plates = Set.of(lot.clear_stays().map(stay => lot.plate_of[stay.entry]))
  chosen.map(Candidate { pair, score } => {
    var doubts = List<Doubt>()
    if is_seen_between(lot, pair, is_explained) { doubts.push(:seen_between) }
    if score < firm_score { doubts.push(:weak_match) }
    (plate, is_sure) = likeliest_plate(lot, pair, known_plates)
    if not is_sure { doubts.push(:unsure_plate) }
    Proposal { pair, score, plate, doubts }
  })
}

// Whether the stay is interrupted by a reading of one of its own plates, or by one of a similar
// plate that isn't explained as another car's.
fn is_seen_between(lot: Timeline, pair: Pair, is_explained: [Bool]) -> Bool {
  for plate in lot.plates(pair) {
    for near in lot.plates_near(plate) {
      for other in lot.readings_during(near.plate, pair) {
        if (near.plate == plate or not is_explained[other]) and lot.interrupts(other, pair) {
          return true
        }
      }
    }
  }

  false
}

// Returns the plate to bill, and whether that's clear enough to bill it automatically.
fn likeliest_plate(lot: Timeline, pair: Pair, known_plates: Set<Size>) -> (Text, Bool) {
  entry = lot.readings[pair.entry]
  exit = lot.readings[pair.exit]
  for_entry = support(entry, known_plates.has(lot.plate_of[pair.entry]))
  for_exit = support(exit, known_plates.has(lot.plate_of[pair.exit]))
  is_sure = max(for_entry, for_exit) >= least_confidence
    and (entry.plate == exit.plate or (for_entry - for_exit).abs() >= least_lead)
  (if for_entry >= for_exit { entry.plate } else { exit.plate }, is_sure)
}

fn support(reading: Reading, is_known: Bool) -> Int {
  if reading.plate.chars.any(character => character == plates.unread) { return 0 }
  reading.confidence + if is_known { known_plate_bonus } else { 0 }
}
