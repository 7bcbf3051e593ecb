// Counts a passage once when a gate reads it twice. A reading is known by its place in `all`.
import ./plates
import ./readings { Direction, Reading }

pub data Repeat { reading: Reading, kept_id: Text }

// Both lists are in order of time.
pub data Sifted { kept: List<Reading>, repeats: List<Repeat> }

// With no window, there are no repeats.
pub fn set_aside(take all: List<Reading>, window: Duration?) -> Sifted {
  longest = window else return Sifted { kept: all, repeats: [] }
  keepers = find_keepers(all, find_starts(all, longest))
  split(all, keepers)
}

// Returns, for each reading, the one that began its passage.
fn find_starts(all: [Reading], window: Duration) -> List<Size> {
  var starts = List<Size>(), latest = Map<(Text, Direction), Size>()
  for at, reading in all {
    if reading.plate.is_empty() or reading.plate.has(plates.unread) {
      starts.push(at)
      continue
    }

    edit start = latest.get_or_insert((reading.plate, reading.direction), at)
    if reading.time - all[start].time > window { start = at }
    starts.push(start)
  }

  starts
}

// Returns, for each reading, the one that's kept for it, which may be itself.
fn find_keepers(all: [Reading], starts: [Size]) -> List<Size> {
  var best = copy starts  // By the passage's start.
  for at, start in starts {
    if is_better(all[at], all[best[start]]) { best[start] = at }
  }

  starts.map(start => best[start])
}

fn is_better(a: Reading, b: Reading) -> Bool {
  (-a.confidence, a.time, a.id[..]) < (-b.confidence, b.time, b.id[..])
}

fn split(take all: List<Reading>, keepers: [Size]) -> Sifted {
  var repeats = List<Repeat>(), kept = List<Reading>()
  for at, reading in all {
    if keepers[at] != at {
      repeats.push(Repeat { reading, kept_id: all[keepers[at]].id })
    }
  }

  for at, reading in take all {
    if keepers[at] == at { kept.push(reading) }
  }

  Sifted { kept, repeats }
}
