// Counts a passage once when a gate reads it twice. A reading is known by its place in `all`.
import ./decisions { Decision }
import ./plates
import ./readings { Direction, Reading }

pub data Repeat { reading: Reading, kept_id: Text }

// Both lists are in order of time.
pub data Sifted { kept: List<Reading>, repeats: List<Repeat> }

spec fn may_share_a_passage(a: Reading, b: Reading) -> Bool {
  a.plate == b.plate
    and a.direction == b.direction
    and not a.plate.is_empty()
    and not a.plate.has('?')
}

// `starts` names the first reading of each one's passage. A reading joins a passage that began up
// to `window` before it, and begins its own just when there's none.
spec fn are_passages(starts: [Size], all: [Reading], window: Duration) -> Bool {
  starts.size == all.size and every at, start in starts {
    start <= at
      and starts[start] == start
      and if start < at {
        may_share_a_passage(all[start], all[at]) and all[at].time - all[start].time <= window
      } else {
        every earlier in 0..at {
          if starts[earlier] == earlier and may_share_a_passage(all[earlier], all[at]) {
            all[at].time - all[earlier].time > window
          }
        }
      }
  }
}

spec fn is_billed_or_waived(id: Str, decisions: [Decision]) -> Bool {
  any decision in decisions {
    decision.action is :bill_or_waive(_, ids, _) and (ids.entry == id or ids.exit == id)
  }
}

spec fn beats(a: Reading, b: Reading, decisions: [Decision]) -> Bool {
  if is_billed_or_waived(a.id, decisions) != is_billed_or_waived(b.id, decisions) {
    return is_billed_or_waived(a.id, decisions)
  }

  if a.confidence != b.confidence { return a.confidence > b.confidence }
  if a.time != b.time { a.time < b.time } else { a.id < b.id }
}

// `keepers` names the reading that's kept for each one. A billed or waived one is kept for itself,
// and the others of a passage all have one keeper, which nothing in the passage beats.
spec fn are_keepers(
  keepers: [Size],
  starts: [Size],
  all: [Reading],
  decisions: [Decision],
) -> Bool {
  keepers.size == all.size and starts.size == all.size and every at, keeper in keepers {
    keeper < all.size
      and starts[keeper] == starts[at]
      and keepers[keeper] == keeper
      and if is_billed_or_waived(all[at].id, decisions) {
        keeper == at
      } else {
        every other, start in starts {
          if start == starts[at] {
            not beats(all[other], all[keeper], decisions)
              and (is_billed_or_waived(all[other].id, decisions) or keepers[other] == keeper)
          }
        }
      }
  }
}

// The readings that are their own keepers.
spec fn kept_by(keepers: [Size], all: [Reading]) -> [Reading] {
  last = all.last() else return []
  at = all.size - 1
  kept_by(keepers, all[..at]) + if keepers.get(at) == at { [last] } else { [] }
}

spec fn Sifted.goes_by(self, keepers: [Size], all: [Reading]) -> Bool {
  @kept == kept_by(keepers, all)
    and every repeat in @repeats { is_listed_right(repeat, keepers, all) }
}

spec fn is_listed_right(repeat: Repeat, keepers: [Size], all: [Reading]) -> Bool {
  any at, keeper in keepers {
    keeper != at and all.get(at) == repeat.reading and all.get(keeper)?.id == repeat.kept_id
  }
}

// With no window, there are no repeats. A reading that a reviewer billed or waived is never one,
// since that decision couldn't then be carried out.
pub fn set_aside(take all: List<Reading>, window: Duration?, decisions: [Decision] = []) -> Sifted {
  proved require readings.is_in_time_order(all)
  proved require window is not some(length) or length > 0s

  // Each reading is kept, or else is listed once as a repeat.
  spec aside = result.repeats.map(repeat => repeat.reading)
  claim is_permutation(result.kept + aside, old all)
  claim readings.is_in_time_order(result.kept) and readings.is_in_time_order(aside)
  claim if window is none { result.kept == old all and result.repeats.is_empty() }
  claim if window is some(length) {
    any starts: List<Size> {
      are_passages(starts, old all, length) and any keepers: List<Size> {
        are_keepers(keepers, starts, old all, decisions) and result.goes_by(keepers, old all)
      }
    }
  }

  // No car goes unseen, and no decided stay loses a reading.
  claim every repeat in result.repeats {
    window is some(length) and any kept in result.kept {
      kept.id == repeat.kept_id
        and may_share_a_passage(kept, repeat.reading)
        and (kept.time - repeat.reading.time).abs() <= length
    }
  }

  claim every repeat in result.repeats { not is_billed_or_waived(repeat.reading.id, decisions) }

  length = window else return Sifted { kept: all, repeats: [] }
  keepers = find_keepers(all, find_starts(all, length), decisions)
  split(all, keepers)
}

// Returns, for each reading, the one that began its passage.
fn find_starts(all: [Reading], window: Duration) -> List<Size> {
  proved require readings.is_in_time_order(all), window > 0s
  claim are_passages(result, all, window)

  var starts = List<Size>(), latest = Map<(Text, Direction), Size>()
  for at, reading in all {
    invariant are_passages(starts, all[..at], window)
    invariant every key, start in latest {
      start < at and starts[start] == start and key == (all[start].plate, all[start].direction)
    }

    invariant every earlier in 0..at {
      if starts[earlier] == earlier and may_share_a_passage(all[earlier], all[earlier]) {
        latest.get((all[earlier].plate, all[earlier].direction)) is some(start) and earlier <= start
      }
    }

    if reading.plate.is_empty() or reading.plate.has(plates.unread) {
      starts.push(at)
      continue
    }

    edit start = latest.get_or_insert((reading.plate, reading.direction), at)
    if reading.time - all[start].time > window { start = at }
    starts.push(start)
  }

  starts
}

fn billed_or_waived_ids(decisions: [Decision]) -> Set<Text> {
  claim every id: Text { result.has(id) == is_billed_or_waived(id, decisions) }

  var ids = Set<Text>()
  for decision in decisions {
    if decision.action is :bill_or_waive(_, pair, _) { ids.extend([pair.entry, pair.exit]) }
  }

  ids
}

// Returns, for each reading, the one that's kept for it, which may be itself.
fn find_keepers(all: [Reading], starts: [Size], decisions: [Decision]) -> List<Size> {
  proved require starts.size == all.size
  proved require every start in starts { starts.get(start) == start }
  claim are_keepers(result, starts, all, decisions)

  must_keep = billed_or_waived_ids(decisions)
  var best = copy starts  // By the passage's start.
  for at, start in starts {
    invariant every first in starts { starts.get(best[first]) == first }
    invariant every done in 0..at { not beats(all[done], all[best[starts[done]]], decisions) }

    if is_better(all[at], all[best[start]], must_keep) { best[start] = at }
  }

  List.filled_by(all.size, at => if must_keep.has(all[at].id) {
    Size(at)
  } else {
    best[starts[at]]
  })
}

fn is_better(a: Reading, b: Reading, must_keep: Set<Text>) -> Bool {
  if must_keep.has(a.id) != must_keep.has(b.id) { return must_keep.has(a.id) }
  (-a.confidence, a.time, a.id[..]) < (-b.confidence, b.time, b.id[..])
}

fn split(take all: List<Reading>, keepers: [Size]) -> Sifted {
  proved require readings.is_in_time_order(all), keepers.size == all.size
  spec aside = result.repeats.map(repeat => repeat.reading)
  claim result.goes_by(keepers, old all) and is_permutation(result.kept + aside, old all)
  claim readings.is_in_time_order(result.kept) and readings.is_in_time_order(aside)
  claim every at, keeper in keepers {
    if keeper == at { result.kept.has((old all)[at]) }
  }

  var repeats = List<Repeat>(), kept = List<Reading>()
  for at, reading in all {
    spec so_far = repeats.map(repeat => repeat.reading)

    invariant is_permutation(kept_by(keepers, all[..at]) + so_far, all[..at])

    if keepers[at] != at {
      repeats.push(Repeat { reading, kept_id: all[keepers[at]].id })
    }
  }

  for at, reading in take all {
    if keepers[at] == at { kept.push(reading) }
  }

  Sifted { kept, repeats }
}
