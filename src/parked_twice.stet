// Finds the stays that would have one car parked twice at once.
import ./overlaps { Parked }
import ./roster { RosterStay }
import ./timeline { Timeline }

pub spec fn as_parked(lot: Timeline, stay: RosterStay) -> Parked {
  overlaps.as_parked(lot, stay.pair, stay.plate)
}

spec fn may_be_one_visit(a: Parked, b: Parked, lot: Timeline) -> Bool {
  overlaps.overlap(a, b) or overlaps.are_doubles(a, b, lot)
}

// Whether the stay at `at` overlaps another that shows its plate, or has a double.
pub spec fn is_parked_twice(lot: Timeline, stays: [RosterStay], at: Size) -> Bool {
  any other in 0..stays.size {
    other != at and may_be_one_visit(as_parked(lot, stays[at]), as_parked(lot, stays[other]), lot)
  }
}

// Returns whether each stay is parked twice.
pub fn find(lot: Timeline, stays: [RosterStay]) -> List<Bool> {
  proved require roster.is_on(stays, lot)
  claim result.size == stays.size
  claim every at in 0..stays.size { result[at] == is_parked_twice(lot, stays, at) }

  parked = stays.map(stay => Parked.of(lot, stay.pair, stay.plate))
  find_in_any_order(parked, lot)
}

fn find_in_any_order(stays: [Parked], lot: Timeline) -> List<Bool> {
  proved require every stay in stays { stay.start < stay.end and overlaps.is_on(stay, lot) }
  claim result.size == stays.size
  claim every at, stay in stays {
    result[at]
      == any other in 0..stays.size { other != at and may_be_one_visit(stay, stays[other], lot) }
  }

  order = in_order_of_start(stays)
  sorted = order.map(at => stays[at])
  is_overlapped = overlaps.find(sorted)
  is_double = overlaps.find_doubles(sorted, lot)
  var is_twice = List.filled(stays.size, false)
  for place, at in order { is_twice[at] = is_overlapped[place] or is_double[place] }
  is_twice
}

fn in_order_of_start(stays: [Parked]) -> List<Size> {
  claim every at: Size { result.has(at) == (at < stays.size) }
  claim every place, at in result {
    every earlier in 0..place {
      result[earlier] != at and stays[result[earlier]].start <= stays[at].start
    }
  }

  List.filled_by(stays.size, at => Size(at)).sorted_by(at => stays[at].start)
}
