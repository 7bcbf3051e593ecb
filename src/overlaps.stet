// Finds the stays that would have one car parked twice at once, without comparing every two.
import ./timeline { Pair, Timeline }

// Two readings at one gate within this time may be of one car.
const double_window = 60s

pub data Parked { plate: Size, start: Moment, end: Moment }

pub fn Parked.of(lot: Timeline, pair: Pair, plate: Size) -> Parked {
  Parked { plate, start: lot.readings[pair.entry].time, end: lot.readings[pair.exit].time }
}

pub fn Parked.overlaps(self, other: Parked) -> Bool {
  @plate == other.plate and max(@start, other.start) < min(@end, other.end)
}

pub spec fn as_parked(lot: Timeline, pair: Pair, plate: Size) -> Parked {
  Parked { plate, start: lot.readings[pair.entry].time, end: lot.readings[pair.exit].time }
}

spec fn overlap(a: Parked, b: Parked) -> Bool {
  a.plate == b.plate and a.start < b.end and b.start < a.end
}

// Returns whether each stay overlaps another.
pub fn find(stays: [Parked]) -> List<Bool> {
  proved require every at, stay in stays {
    stay.start < stay.end and every earlier in 0..at { stays[earlier].start <= stay.start }
  }

  claim result.size == stays.size
  claim every at, stay in stays {
    result[at] == any other in 0..stays.size { other != at and overlap(stays[other], stay) }
  }

  // For each plate, this is the stay so far that ends last.
  var last_to_end = Map<Size, Size>(), overlaps = List.filled(stays.size, false)
  for at, stay in stays {
    invariant every plate, last in last_to_end { last < at and stays[last].plate == plate }
    invariant every done in 0..at {
      last_to_end.get(stays[done].plate) is some(last) and stays[done].end <= stays[last].end
    }

    invariant every one in 0..stays.size {
      overlaps[one]
        == (one < at and any other in 0..at { other != one and overlap(stays[other], stays[one]) })
    }

    if last_to_end.get(stay.plate) is some(last) {
      // Any other stay that this one overlaps also overlaps that one, and so is already marked.
      if stay.start < stays[last].end {
        overlaps[last] = true
        overlaps[at] = true
      }

      if stay.end <= stays[last].end { continue }
    }

    last_to_end[stay.plate] = at
  }

  overlaps
}

pub spec fn are_within_a_minute(a: Moment, b: Moment) -> Bool { -60s <= a - b <= 60s }

pub spec fn is_alike(lot: Timeline, plate: Size, other: Size) -> Bool {
  plate == other or any near in lot.plates_near(plate) { near.plate == other }
}

spec fn pass_together(a: Parked, b: Parked) -> Bool {
  are_within_a_minute(a.start, b.start) and are_within_a_minute(a.end, b.end)
}

pub spec fn may_be_one_visit(a: Parked, b: Parked, lot: Timeline) -> Bool {
  overlap(a, b) or (is_alike(lot, a.plate, b.plate) and pass_together(a, b))
}

// Returns whether each stay overlaps another, or has a double. They may be in any order.
pub fn find_repeats(stays: [Parked], lot: Timeline) -> List<Bool> {
  proved require every stay in stays { stay.start < stay.end and stay.plate < lot.numbers.size }
  claim result.size == stays.size
  claim every at, stay in stays {
    result[at]
      == any other in 0..stays.size { other != at and may_be_one_visit(stay, stays[other], lot) }
  }

  order = in_order_of_start(stays)
  sorted = order.map(at => stays[at])
  is_overlapped = find(sorted)
  has_double = find_doubles(sorted, lot)
  var is_repeated = List.filled(stays.size, false)
  for place, at in order { is_repeated[at] = is_overlapped[place] or has_double[place] }
  is_repeated
}

fn in_order_of_start(stays: [Parked]) -> List<Size> {
  claim every at: Size { result.has(at) == (at < stays.size) }
  claim every place, at in result {
    every earlier in 0..place {
      result[earlier] != at and stays[result[earlier]].start <= stays[at].start
    }
  }

  List.filled_by(stays.size, at => Size(at)).sorted_by(at => stays[at].start)
}

// Returns whether each stay has a double: another with the same plate or a similar one, that
// passed both gates along with it.
fn find_doubles(stays: [Parked], lot: Timeline) -> List<Bool> {
  proved require every at, stay in stays {
    stay.plate < lot.numbers.size and every earlier in 0..at { stays[earlier].start <= stay.start }
  }

  claim result.size == stays.size
  claim every at, stay in stays {
    result[at] == any other in 0..stays.size {
      other != at
        and is_alike(lot, stay.plate, stays[other].plate)
        and pass_together(stay, stays[other])
    }
  }

  stays_of = by_plate(stays)
  List.filled_by(stays.size, at => {
    plate = stays[at].plate
    passes_with(stays, at, plate, stays_of)
      or lot.plates_near(plate).any(near => passes_with(stays, at, near.plate, stays_of))
  })
}

// Each plate's list has just that plate's stays, in order.
spec fn is_by_plate(stays_of: Map<Size, List<Size>>, stays: [Parked]) -> Bool {
  stays.size <= Size.largest()
    and (every at, stay in stays { stays_of.get(stay.plate) is some(listed) and listed.has(at) })
    and every plate, listed in stays_of {
      every at, one in listed {
        one < stays.size
          and stays[one].plate == plate
          and every earlier in 0..at { listed[earlier] < one }
      }
    }
}

fn by_plate(stays: [Parked]) -> Map<Size, List<Size>> {
  claim is_by_plate(result, stays)

  var stays_of = Map<Size, List<Size>>()
  for at, stay in stays {
    invariant is_by_plate(stays_of, stays[..at])

    stays_of.get_or_insert(stay.plate, []).push(at)
  }

  stays_of
}

// Whether another stay, of this plate, passed both gates along with the one at `at`.
fn passes_with(stays: [Parked], at: Size, plate: Size, stays_of: Map<Size, List<Size>>) -> Bool {
  proved require at < stays.size, is_by_plate(stays_of, stays)
  proved require every later, stay in stays {
    every earlier in 0..later { stays[earlier].start <= stay.start }
  }

  claim result == any other in 0..stays.size {
    other != at and stays[other].plate == plate and pass_together(stays[at], stays[other])
  }

  Parked { start, end, .. } = stays[at]
  all = stays_of.get(plate) else return false
  first = all.partition_point(other => start - stays[other].start > double_window)
  last = all.partition_point(other => stays[other].start - start <= double_window)
  all[first..last].any(other => other != at and (stays[other].end - end).abs() <= double_window)
}
