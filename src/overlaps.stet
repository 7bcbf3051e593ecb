// Finds the stays that overlap, and those that are doubles, without comparing every two.
import ./timeline { Pair, Timeline }

// Two readings at one gate within this time may be of one car.
const double_window = 60s

pub data Parked {
  plate: Size,     // The one that it shows.
  at_entry: Size,  // What each gate read, before any correction.
  at_exit: Size,
  start: Moment,
  end: Moment,
}

pub fn Parked.of(lot: Timeline, pair: Pair, plate: Size) -> Parked {
  Parked {
    plate,
    at_entry: lot.gate_plate_of[pair.entry],
    at_exit: lot.gate_plate_of[pair.exit],
    start: lot.readings[pair.entry].time,
    end: lot.readings[pair.exit].time,
  }
}

// Its plates, each once.
fn Parked.plates(self) -> List<Size> {
  claim every plate: Size { result.has(plate) == has_plate(self, plate) }

  var found: List<Size> = [@plate]
  found.push_unique(@at_entry)
  found.push_unique(@at_exit)
  found
}

pub fn Parked.overlaps(self, other: Parked) -> Bool {
  @plate == other.plate and max(@start, other.start) < min(@end, other.end)
}

pub spec fn as_parked(lot: Timeline, pair: Pair, plate: Size) -> Parked {
  Parked {
    plate,
    at_entry: lot.gate_plate_of[pair.entry],
    at_exit: lot.gate_plate_of[pair.exit],
    start: lot.readings[pair.entry].time,
    end: lot.readings[pair.exit].time,
  }
}

pub spec fn overlap(a: Parked, b: Parked) -> Bool {
  a.plate == b.plate and a.start < b.end and b.start < a.end
}

// Returns whether each stay overlaps another.
pub fn find(stays: [Parked]) -> List<Bool> {
  proved require every at, stay in stays {
    stay.start < stay.end and every earlier in 0..at { stays[earlier].start <= stay.start }
  }

  claim result.size == stays.size
  claim every at, stay in stays {
    result[at] == any other in 0..stays.size { other != at and overlap(stays[other], stay) }
  }

  // For each plate, this is the stay so far that ends last.
  var last_to_end = Map<Size, Size>(), overlaps = List.filled(stays.size, false)
  for at, stay in stays {
    invariant every plate, last in last_to_end { last < at and stays[last].plate == plate }
    invariant every done in 0..at {
      last_to_end.get(stays[done].plate) is some(last) and stays[done].end <= stays[last].end
    }

    invariant every one in 0..stays.size {
      overlaps[one]
        == (one < at and any other in 0..at { other != one and overlap(stays[other], stays[one]) })
    }

    if last_to_end.get(stay.plate) is some(last) {
      // Any other stay that this one overlaps also overlaps that one, and so is already marked.
      if stay.start < stays[last].end {
        overlaps[last] = true
        overlaps[at] = true
      }

      if stay.end <= stays[last].end { continue }
    }

    last_to_end[stay.plate] = at
  }

  overlaps
}

spec fn are_within_a_minute(a: Moment, b: Moment) -> Bool { -60s <= a - b <= 60s }

pub spec fn is_alike(lot: Timeline, plate: Size, other: Size) -> Bool {
  plate == other or any near in lot.plates_near(plate) { near.plate == other }
}

spec fn has_plate(stay: Parked, plate: Size) -> Bool {
  plate == stay.plate or plate == stay.at_entry or plate == stay.at_exit
}

// Whether this plate isn't blank, and is like any of the stay's.
spec fn is_like_any(lot: Timeline, plate: Size, stay: Parked) -> Bool {
  lot.numbers.get("") != plate
    and (is_alike(lot, plate, stay.plate)
      or is_alike(lot, plate, stay.at_entry)
      or is_alike(lot, plate, stay.at_exit))
}

pub spec fn is_on(stay: Parked, lot: Timeline) -> Bool {
  max(stay.plate, max(stay.at_entry, stay.at_exit)) < lot.numbers.size
}

spec fn pass_together(a: Parked, b: Parked) -> Bool {
  are_within_a_minute(a.start, b.start) and are_within_a_minute(a.end, b.end)
}

// Whether the two stays may be one visit that each gate read twice.
pub spec fn are_doubles(a: Parked, b: Parked, lot: Timeline) -> Bool {
  opaque
  pass_together(a, b)
    and (is_like_any(lot, a.plate, b)
      or is_like_any(lot, a.at_entry, b)
      or is_like_any(lot, a.at_exit, b))
}

// Returns whether each stay has a double: another that passed both gates along with it, and has one
// of its plates or a similar one.
pub fn find_doubles(stays: [Parked], lot: Timeline) -> List<Bool> {
  proved require every at, stay in stays {
    is_on(stay, lot) and every earlier in 0..at { stays[earlier].start <= stay.start }
  }

  claim result.size == stays.size
  claim every at, stay in stays {
    result[at]
      == any other in 0..stays.size { other != at and are_doubles(stay, stays[other], lot) }
  }

  stays_of = by_plate(stays)
  List.filled_by(stays.size, at => has_double(stays, at, stays_of, lot))
}

spec fn lists_every_stay(stays_of: Map<Size, List<Size>>, stays: [Parked]) -> Bool {
  stays.size <= Size.largest() and every at, stay in stays {
    every plate: Size {
      if has_plate(stay, plate) { stays_of.get(plate) is some(listed) and listed.has(at) }
    }
  }
}

// Each plate's list has only stays that have that plate, in order.
spec fn lists_no_others(stays_of: Map<Size, List<Size>>, stays: [Parked]) -> Bool {
  every plate, listed in stays_of {
    every at, one in listed {
      one < stays.size
        and has_plate(stays[one], plate)
        and every earlier in 0..at { listed[earlier] <= one }
    }
  }
}

spec fn is_by_plate(stays_of: Map<Size, List<Size>>, stays: [Parked]) -> Bool {
  lists_every_stay(stays_of, stays) and lists_no_others(stays_of, stays)
}

fn by_plate(stays: [Parked]) -> Map<Size, List<Size>> {
  claim is_by_plate(result, stays)

  var stays_of = Map<Size, List<Size>>()
  for at, stay in stays {
    invariant is_by_plate(stays_of, stays[..at])

    plates = stay.plates()
    for done, plate in plates {
      invariant lists_every_stay(stays_of, stays[..at])
      invariant lists_no_others(stays_of, stays[..at + 1])
      invariant every added in plates[..done] {
        stays_of.get(added) is some(listed) and listed.has(at)
      }

      stays_of.get_or_insert(plate, []).push(at)
    }
  }

  stays_of
}

fn has_double(stays: [Parked], at: Size, stays_of: Map<Size, List<Size>>, lot: Timeline) -> Bool {
  proved require at < stays.size, is_on(stays[at], lot), is_by_plate(stays_of, stays)
  proved require every later, stay in stays {
    every earlier in 0..later { stays[earlier].start <= stay.start }
  }

  claim result
    == any other in 0..stays.size { other != at and are_doubles(stays[at], stays[other], lot) }

  plates = stays[at].plates()
  for done, plate in plates {
    invariant every tried in plates[..done] {
      every other, stay in stays {
        other == at or not is_like_any(lot, tried, stay) or not pass_together(stays[at], stay)
      }
    }

    if lot.is_blank(plate) { continue }
    is_found = passes_with(stays, at, plate, stays_of)
      or lot.plates_near(plate).any(near => passes_with(stays, at, near.plate, stays_of))
    if is_found { return true }
  }

  // Without this step, the search for the proof is slow.
  prove plates.has(stays[at].plate)
    and plates.has(stays[at].at_entry)
    and plates.has(stays[at].at_exit)
  false
}

// Whether another stay, with this plate, passed both gates along with the one at `at`.
fn passes_with(stays: [Parked], at: Size, plate: Size, stays_of: Map<Size, List<Size>>) -> Bool {
  proved require at < stays.size, is_by_plate(stays_of, stays)
  proved require every later, stay in stays {
    every earlier in 0..later { stays[earlier].start <= stay.start }
  }

  claim result == any other in 0..stays.size {
    other != at and has_plate(stays[other], plate) and pass_together(stays[at], stays[other])
  }

  Parked { start, end, .. } = stays[at]
  all = stays_of.get(plate) else return false
  first = all.partition_point(other => start - stays[other].start > double_window)
  last = all.partition_point(other => stays[other].start - start <= double_window)
  all[first..last].any(other => other != at and (stays[other].end - end).abs() <= double_window)
}
