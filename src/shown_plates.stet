// Picks the plate that a stay shows, and judges whether it's sure enough to bill automatically.
//
// Each rule's spec is above its code, and spells out its own numbers, so that a slip in a constant
// can't change both.
import ./plates
import ./readings { Reading }
import ./timeline { Pair, Timeline }

// A plate is overshadowed by a similar one that was read this many times as often.
const overshadowing_ratio = 3

// These are in points of confidence, from 0 to 100.
const overshadowed_cost = 40
const least_trust = 50        // In the plate that's billed.
const least_lead = 15         // In trust, over a different plate at the other end.
const outreading_margin = 15  // In confidence as the gates gave it, over the plate that's shown.

// How far a reading's plate can be trusted, in points of confidence.
spec fn trust_in(lot: Timeline, reading: Size) -> Int {
  plate = lot.plate_of[reading]
  is_overshadowed = any near in lot.plates_near(plate) {
    lot.plate_of.count_of(near.plate) >= 3 * lot.plate_of.count_of(plate)
  }

  if lot.readings[reading].plate.has('?') { return 0 }
  if lot.readings[reading].is_corrected() { return 100 }
  lot.readings[reading].confidence - if is_overshadowed { 40 } else { 0 }
}

// Both gates can make the same mistake with a regular's plate, so agreeing isn't enough. A reviewer
// has seen the photo, so a corrected plate counts in full however rare it is.
fn trust(lot: Timeline, reading: Size) -> Int {
  claim result == trust_in(lot, reading)

  if lot.readings[reading].plate.has(plates.unread) { return 0 }
  if lot.readings[reading].is_corrected() { return lot.readings[reading].confidence }
  plate = lot.plate_of[reading]
  is_overshadowed = lot.plates_near(plate).any(near => {
    lot.times_read(near.plate) >= overshadowing_ratio * lot.times_read(plate)
  })

  lot.readings[reading].confidence - if is_overshadowed { overshadowed_cost } else { 0 }
}

pub spec fn most_trusted_end(lot: Timeline, pair: Pair) -> Size {
  if trust_in(lot, pair.entry) >= trust_in(lot, pair.exit) { pair.entry } else { pair.exit }
}

pub spec fn most_trusted_plate(lot: Timeline, pair: Pair) -> Str {
  lot.readings[most_trusted_end(lot, pair)].plate
}

pub spec fn is_plate_unsure(lot: Timeline, pair: Pair) -> Bool {
  at_entry = trust_in(lot, pair.entry)
  at_exit = trust_in(lot, pair.exit)
  do_differ = lot.readings[pair.entry].plate != lot.readings[pair.exit].plate
  shown = lot.readings[most_trusted_end(lot, pair)]
  is_outread = any end in [pair.entry, pair.exit] {
    lot.readings[end].plate != shown.plate
      and not lot.readings[end].plate.has('?')
      and lot.readings[end].confidence >= shown.confidence + 15
  }

  (at_entry < 50 and at_exit < 50) or (do_differ and -15 < at_entry - at_exit < 15) or is_outread
}

// `reading` is the end whose plate the stay shows.
pub data Pick { reading: Size, is_sure: Bool }

pub fn pick(lot: Timeline, pair: Pair) -> Pick {
  claim result.reading == most_trusted_end(lot, pair)
  claim result.is_sure == not is_plate_unsure(lot, pair)

  entry = End { reading: pair.entry, trust: trust(lot, pair.entry) }
  exit = End { reading: pair.exit, trust: trust(lot, pair.exit) }
  (shown, other) = if entry.trust >= exit.trust { (entry, exit) } else { (exit, entry) }
  is_sure = shown.trust >= least_trust
    and not is_close_call(lot, shown, other)
    and not outreads(lot.readings[other.reading], lot.readings[shown.reading])
  Pick { reading: shown.reading, is_sure }
}

data End { reading: Size, trust: Int }

// Whether the other end has a different plate that's trusted nearly as far.
fn is_close_call(lot: Timeline, shown: End, other: End) -> Bool {
  lot.readings[other.reading].plate != lot.readings[shown.reading].plate
    and shown.trust - other.trust < least_lead
}

// A different plate that was read this much better may be a visitor's, however like a regular's it
// is.
fn outreads(other: Reading, shown: Reading) -> Bool {
  other.confidence - shown.confidence >= outreading_margin
    and other.plate != shown.plate
    and not other.plate.has(plates.unread)
}
