// Finds the stays that would have one car parked twice at once, without comparing every two.

pub data Parked { plate: Text, start: Moment, end: Moment }

spec fn overlap(a: Parked, b: Parked) -> Bool {
  a.plate == b.plate and a.start < b.end and b.start < a.end
}

// Returns whether each stay overlaps another.
pub fn find(stays: [Parked]) -> List<Bool> {
  proved require every at, stay in stays {
    stay.start < stay.end and every earlier in 0..at { stays[earlier].start <= stay.start }
  }

  claim result.size == stays.size
  claim every at, stay in stays {
    result[at] == any other in 0..stays.size { other != at and overlap(stays[other], stay) }
  }

  // For each plate, this is the stay so far that ends last.
  var last_to_end = Map<Text, Size>(), overlaps = List.filled(stays.size, false)
  for at, stay in stays {
    invariant every plate, last in last_to_end { last < at and stays[last].plate == plate }
    invariant every done in 0..at {
      last_to_end.get(stays[done].plate) is some(last) and stays[done].end <= stays[last].end
    }

    invariant every one in 0..stays.size {
      overlaps[one]
        == (one < at and any other in 0..at { other != one and overlap(stays[other], stays[one]) })
    }

    if last_to_end.get(stay.plate) is some(last) {
      // Any other stay that this one overlaps also overlaps that one, and so is already marked.
      if stay.start < stays[last].end {
        overlaps[last] = true
        overlaps[at] = true
      }

      if stay.end <= stays[last].end { continue }
    }

    last_to_end[stay.plate] = at
  }

  overlaps
}
