// Lists every entry and exit that could be one stay, and scores them. A score is in points, and 10
// points stand for roughly ten times the odds.
import ./ledger
import ./lengths { Lengths }
import ./readings { Reading }
import ./rulings { Rulings }
import ./timeline { Pair, Timeline }

// A pairing with nothing against it beats leaving both readings unmatched by this much.
const full_score = 60

// A stay that scores less than this isn't billed automatically.
const firm_score = 30

// A reading this close to a stay's end, in the same direction, may be a reread of a car that was
// waiting at the gate. It has nothing to do with --repeat-window, whose repeats are gone by now.
const max_reread_gap = 1h
const reread_cost = 3

pub data Candidate { pair: Pair, score: Int }

pub fn Candidate.is_weak(self) -> Bool { @score < firm_score }

pub spec fn is_in_entry_order(all: [Candidate]) -> Bool {
  every at, one in all {
    every earlier in 0..at { all[earlier].pair.entry <= one.pair.entry }
  }
}

// Returns the pairs that score above 0.
pub fn find(lot: Timeline, long_stay: Duration) -> List<Candidate> {
  claim is_in_entry_order(result)
  claim every one in result { ledger.exit_follows_entry(lot.readings, one.pair) }
  claim every one in result {
    not lot.readings[one.pair.entry].plate.is_empty()
      and not lot.readings[one.pair.exit].plate.is_empty()
  }

  lengths = Lengths.learn(lot.clear_stays().map(stay => lot.length(stay)), long_stay)
  var found = List<Candidate>()
  for entry, arrival in lot.readings {
    if arrival.direction != :entry { continue }
    for near in lot.plates_near(lot.plate_of[entry]) {
      for exit in lot.exits_after(near.plate, arrival.time) {
        pair = Pair { entry, exit }

        // Interruptions only add up, so no later exit can do better.
        remaining = score_after_interruptions(lot, pair) else break
        score = remaining
          - plate_cost(near.difference, arrival, lot.readings[exit])
          - lengths.cost(lot.length(pair))
        if score > 0 { found.push(Candidate { pair, score }) }
      }
    }
  }

  found
}

// Returns those that the reviewers left open. They're scored first, so no ruling changes a score.
pub fn find_open(lot: Timeline, long_stay: Duration, ruled: Rulings) -> List<Candidate> {
  claim result == find(lot, long_stay).filter(one => ruled.leave_open(one.pair, lot))

  decided_readings = ledger.readings_in(ruled.decided_pairs())
  prove every reading: Size { decided_readings.has(reading) == ruled.has_reading(reading) }
  find(lot, long_stay).into_filtered(one => {
    Pair { entry, exit } = one.pair
    not decided_readings.has(entry)
      and not decided_readings.has(exit)
      and not ruled.rejects(lot.readings[entry].id, lot.readings[exit].id)
  })
}

// A difference counts for half if a gate had no confidence, and for one and a half if both were
// sure, since it's then likelier to be another car. Each unsure reading also costs up to 10.
fn plate_cost(difference: Int, entry: Reading, exit: Reading) -> Int {
  weight = 50 + min(entry.confidence, exit.confidence)
  (difference * weight + (200 - entry.confidence - exit.confidence) * 10) / 100
}

// A car can't pass a gate while it's parked, so each reading of either plate during the stay counts
// against it. Returns none if they use up the whole score.
fn score_after_interruptions(lot: Timeline, pair: Pair) -> Int? {
  var score = full_score
  for plate in lot.plates(pair) {
    for other in lot.readings_during(plate, pair) {
      if lot.interrupts(other, pair) { score -= interruption_cost(lot, other, pair) }
      if score <= 0 { return none }
    }
  }

  score
}

// Unless it's a reread, the reading would have to be another car's, misread.
fn interruption_cost(lot: Timeline, other: Size, pair: Pair) -> Int {
  reading = lot.readings[other]
  same_way = lot.readings[if reading.direction == :entry { pair.entry } else { pair.exit }]
  if (reading.time - same_way.time).abs() <= max_reread_gap { return reread_cost }
  15 + reading.confidence * 30 / 100
}
