// Carries out the decisions that change the readings themselves.
import ./decisions { Decision, WholePlate }
import ./readings { Reading }

pub data Amended { kept: List<Reading>, discarded: List<Reading> }

// There's at most one, once the decisions have passed `conflicts.check`.
spec fn correction_of(id: Str, decisions: [Decision]) -> WholePlate? {
  last = try decisions.last()
  if last.action is :correct(corrected, plate) and corrected == id { return plate }
  correction_of(id, decisions[..decisions.size - 1])
}

spec fn as_corrected(reading: Reading, decisions: [Decision]) -> Reading {
  plate = correction_of(reading.id, decisions) else return reading
  Reading { ..reading, plate, confidence: 100, replaced_plate: reading.plate }
}

spec fn is_discarded(id: Str, decisions: [Decision]) -> Bool {
  any decision in decisions { decision.action is :discard(discarded) and discarded == id }
}

pub fn apply(take all: List<Reading>, decisions: [Decision]) -> Amended {
  proved require readings.is_in_time_order(all)

  // Each reading, with any correction, is discarded if a row says so, and otherwise kept.
  spec corrected = (old all).map(reading => as_corrected(reading, decisions))
  claim is_permutation(result.kept, corrected.filter(one => not is_discarded(one.id, decisions)))
  claim is_permutation(result.discarded, corrected.filter(one => is_discarded(one.id, decisions)))
  claim readings.is_in_time_order(result.kept) and readings.is_in_time_order(result.discarded)
  claim if decisions.is_empty() { result.kept == old all }

  correct(edit all, decisions)
  ids = discarded_ids(decisions)
  proof permutation_filter(all, corrected, one => is_discarded(one.id, decisions))
  proof permutation_filter(all, corrected, one => not is_discarded(one.id, decisions))
  prove all.filter(one => ids.has(one.id)) == all.filter(one => is_discarded(one.id, decisions))
  prove all.filter(one => not ids.has(one.id))
    == all.filter(one => not is_discarded(one.id, decisions))
  discarded = all.filter(reading => ids.has(reading.id))
  all.retain(reading => not ids.has(reading.id))
  Amended { kept: all, discarded }
}

fn correct(edit all: List<Reading>, decisions: [Decision]) {
  proved require readings.is_in_time_order(all)
  spec corrected = (old all).map(reading => as_corrected(reading, decisions))
  claim is_permutation(all, corrected) and readings.is_in_time_order(all)
  claim if decisions.is_empty() { all == old all }

  plates = corrected_plates(decisions)
  if plates.is_empty() {
    prove all == corrected
    return
  }

  for at, edit reading in all {
    invariant all[..at] == corrected[..at] and all[at..] == (old all)[at..]

    plate = plates.get(reading.id) else continue
    reading = Reading { ..reading, plate, confidence: 100, replaced_plate: reading.plate }
  }

  readings.sort(edit all)  // A correction can change how a tie is broken.
}

fn corrected_plates(decisions: [Decision]) -> Map<Text, WholePlate> {
  claim every id: Text { result.get(id) == correction_of(id, decisions) }

  var plates = Map<Text, WholePlate>()
  for decision in decisions {
    if decision.action is :correct(id, plate) { plates[id] = plate }
  }

  plates
}

fn discarded_ids(decisions: [Decision]) -> Set<Text> {
  claim every id: Text { result.has(id) == is_discarded(id, decisions) }

  var ids = Set<Text>()
  for decision in decisions {
    if decision.action is :discard(id) { ids.add(id) }
  }

  ids
}
