// How ordinary a length of stay is at this lot.

const max_rarity = 20
const long_stay_cost = 25
const cost_per_doubling = 3

// This is added to every count, so that a handful of stays can't make any length look rare.
const background_count = 20.0

pub type Lengths { long_stay: Duration, counts_by_hour: Map<Int, Int>, peak: Int }

pub fn Lengths.learn(seen: [Duration], long_stay: Duration) -> Lengths {
  // Each stay counts toward the hours on either side too, so that the costs change gradually.
  var counts_by_hour = Map<Int, Int>()
  for length in seen {
    // A long one may be two visits, which mustn't teach that such stays are ordinary.
    if length > long_stay { continue }
    hour = length / 1h
    for counted in [hour - 1, hour, hour, hour + 1] { counts_by_hour.increment(counted) }
  }

  Lengths { long_stay, counts_by_hour, peak: counts_by_hour.values().max() else 0 }
}

// The points that a stay of this length loses: 10 for being a tenth as common as the commonest.
pub fn Lengths.cost(self, length: Duration) -> Int {
  if length > @long_stay {
    doublings = (length.float_seconds() / @long_stay.float_seconds()).log2()
    return long_stay_cost + rounded(F64(cost_per_doubling) * doublings)
  }

  count = @counts_by_hour.get(length / 1h) else 0
  times_rarer = (F64(@peak) + background_count) / (F64(count) + background_count)
  min(rounded(10.0 * times_rarer.log10()), max_rarity)
}

fn rounded(points: F64) -> Int { points.round().to_int() else panic("a cost is finite") }
