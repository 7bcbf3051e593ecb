// Counts a passage once when a gate reads it twice. A reading is known by its place in `all`.
import ./decisions { Decision }
import ./plates
import ./readings { Direction, Reading }

pub data Repeat { reading: Reading, kept_id: Text }

// Both lists are in order of time.
pub data Sifted { kept: List<Reading>, repeats: List<Repeat> }

// With no window, there are no repeats. A reading that a reviewer billed or waived is never one,
// since that decision couldn't then be carried out.
pub fn set_aside(take all: List<Reading>, window: Duration?, decided: [Decision] = []) -> Sifted {
  longest = window else return Sifted { kept: all, repeats: [] }
  keepers = find_keepers(all, find_starts(all, longest), settled_ids(decided))
  split(all, keepers)
}

// Returns, for each reading, the one that began its passage.
fn find_starts(all: [Reading], window: Duration) -> List<Size> {
  var starts = List<Size>(), latest = Map<(Text, Direction), Size>()
  for at, reading in all {
    if reading.plate.is_empty() or reading.plate.has(plates.unread) {
      starts.push(at)
      continue
    }

    edit start = latest.get_or_insert((reading.plate, reading.direction), at)
    if reading.time - all[start].time > window { start = at }
    starts.push(start)
  }

  starts
}

fn settled_ids(decided: [Decision]) -> Set<Text> {
  var ids = Set<Text>()
  for decision in decided {
    if decision.action is :settle(_, pair, _) { ids.extend([pair.entry, pair.exit]) }
  }

  ids
}

// Returns, for each reading, the one that's kept for it, which may be itself.
fn find_keepers(all: [Reading], starts: [Size], settled: Set<Text>) -> List<Size> {
  var best = copy starts  // By the passage's start.
  for at, start in starts {
    if is_better(all[at], all[best[start]], settled) { best[start] = at }
  }

  List.filled_by(all.size, at => if settled.has(all[at].id) { Size(at) } else { best[starts[at]] })
}

fn is_better(a: Reading, b: Reading, settled: Set<Text>) -> Bool {
  if settled.has(a.id) != settled.has(b.id) { return settled.has(a.id) }
  (-a.confidence, a.time, a.id[..]) < (-b.confidence, b.time, b.id[..])
}

fn split(take all: List<Reading>, keepers: [Size]) -> Sifted {
  var repeats = List<Repeat>(), kept = List<Reading>()
  for at, reading in all {
    if keepers[at] != at {
      repeats.push(Repeat { reading, kept_id: all[keepers[at]].id })
    }
  }

  for at, reading in take all {
    if keepers[at] == at { kept.push(reading) }
  }

  Sifted { kept, repeats }
}
