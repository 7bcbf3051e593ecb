// Carries out the decisions that change the readings themselves.
import ./decisions { Decision }
import ./readings { Reading }

pub data Amended { kept: List<Reading>, discarded: List<Reading> }

spec fn as_corrected(reading: Reading, decided: [Decision]) -> Reading {
  last = decided.last() else return reading
  if last.action is :correct(id, plate) and id == reading.id {
    return Reading { ..reading, plate, confidence: 100 }
  }

  as_corrected(reading, decided[..decided.size - 1])
}

spec fn is_discarded(id: Str, decided: [Decision]) -> Bool {
  any decision in decided { decision.action is :discard(discarded) and discarded == id }
}

pub fn apply(take all: List<Reading>, decided: [Decision]) -> Amended {
  proved require readings.is_in_time_order(all)

  // Each reading, with any correction, is discarded if a row says so, and otherwise kept.
  spec corrected = (old all).map(reading => as_corrected(reading, decided))
  claim is_permutation(result.kept, corrected.filter(one => not is_discarded(one.id, decided)))
  claim is_permutation(result.discarded, corrected.filter(one => is_discarded(one.id, decided)))
  claim readings.is_in_time_order(result.kept) and readings.is_in_time_order(result.discarded)
  claim if decided.is_empty() { result.kept == old all }

  correct(edit all, decided)
  ids = discarded_ids(decided)
  discarded = all.filter(reading => ids.has(reading.id))
  all.retain(reading => not ids.has(reading.id))
  Amended { kept: all, discarded }
}

fn correct(edit all: List<Reading>, decided: [Decision]) {
  var plates = Map<Text, Text>()
  for decision in decided {
    if decision.action is :correct(id, plate) { plates[id] = plate }
  }

  if plates.is_empty() { return }
  for edit reading in all {
    reading.plate = plates.get(reading.id) else continue
    reading.confidence = 100
  }

  readings.sort(edit all)  // A correction can change how a tie is broken.
}

fn discarded_ids(decided: [Decision]) -> Set<Text> {
  var ids = Set<Text>()
  for decision in decided {
    if decision.action is :discard(id) { ids.add(id) }
  }

  ids
}
