// Carries out the decisions that change the readings themselves.
import ./decisions { Decision, WholePlate }
import ./readings { Reading }

pub data Amended { kept: List<Reading>, discarded: List<Reading> }

// There's at most one, once the decisions have passed `conflicts.check`.
spec fn correction_of(id: Str, decided: [Decision]) -> WholePlate? {
  last = try decided.last()
  if last.action is :correct(corrected, plate) and corrected == id { return plate }
  correction_of(id, decided[..decided.size - 1])
}

spec fn as_corrected(reading: Reading, decided: [Decision]) -> Reading {
  plate = correction_of(reading.id, decided) else return reading
  Reading { ..reading, plate, confidence: 100, replaced_plate: reading.plate }
}

spec fn is_discarded(id: Str, decided: [Decision]) -> Bool {
  any decision in decided { decision.action is :discard(discarded) and discarded == id }
}

pub fn apply(take all: List<Reading>, decided: [Decision]) -> Amended {
  proved require readings.is_in_time_order(all)

  // Each reading, with any correction, is discarded if a row says so, and otherwise kept.
  spec corrected = (old all).map(reading => as_corrected(reading, decided))
  claim is_permutation(result.kept, corrected.filter(one => not is_discarded(one.id, decided)))
  claim is_permutation(result.discarded, corrected.filter(one => is_discarded(one.id, decided)))
  claim readings.is_in_time_order(result.kept) and readings.is_in_time_order(result.discarded)
  claim if decided.is_empty() { result.kept == old all }

  correct(edit all, decided)
  ids = discarded_ids(decided)
  proof permutation_filter(all, corrected, one => is_discarded(one.id, decided))
  proof permutation_filter(all, corrected, one => not is_discarded(one.id, decided))
  prove all.filter(one => ids.has(one.id)) == all.filter(one => is_discarded(one.id, decided))
  prove all.filter(one => not ids.has(one.id))
    == all.filter(one => not is_discarded(one.id, decided))
  discarded = all.filter(reading => ids.has(reading.id))
  all.retain(reading => not ids.has(reading.id))
  Amended { kept: all, discarded }
}

fn correct(edit all: List<Reading>, decided: [Decision]) {
  proved require readings.is_in_time_order(all)
  spec corrected = (old all).map(reading => as_corrected(reading, decided))
  claim is_permutation(all, corrected) and readings.is_in_time_order(all)
  claim if decided.is_empty() { all == old all }

  plates = corrected_plates(decided)
  if plates.is_empty() {
    prove all == corrected
    return
  }

  for at, edit reading in all {
    invariant all[..at] == corrected[..at] and all[at..] == (old all)[at..]

    plate = plates.get(reading.id) else continue
    reading = Reading { ..reading, plate, confidence: 100, replaced_plate: reading.plate }
  }

  readings.sort(edit all)  // A correction can change how a tie is broken.
}

fn corrected_plates(decided: [Decision]) -> Map<Text, WholePlate> {
  claim every id: Text { result.get(id) == correction_of(id, decided) }

  var plates = Map<Text, WholePlate>()
  for decision in decided {
    if decision.action is :correct(id, plate) { plates[id] = plate }
  }

  plates
}

fn discarded_ids(decided: [Decision]) -> Set<Text> {
  claim every id: Text { result.has(id) == is_discarded(id, decided) }

  var ids = Set<Text>()
  for decision in decided {
    if decision.action is :discard(id) { ids.add(id) }
  }

  ids
}
