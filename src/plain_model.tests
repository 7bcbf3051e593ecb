// The pairing as README.md and NOTES.md describe it, by trying everything. It has its own numbers,
// and shares only the difference between two plates, which plates.tests has a model for.
import random
import ./candidates { Candidate }
import ./decisions { stay_plates }
import ./ledger { Doubt, Rules }
import ./pairing
import ./passages
import ./plates { Confusions }
import ./random_lots {
  Ruling, correct_at_random, random_lines, random_lines_with_repeats, random_ruling_lines,
  random_rulings, random_window,
}
import ./readings { Reading }
import ./rulings
import ./samples
import ./timeline { Pair, Timeline }

data Model { all: List<Reading>, confusions: Confusions, rules: Rules, ruled: List<Ruling> }

fn Model.decided_stays(self) -> List<Ruling> { @ruled.filter(row => row.word != "reject") }

fn Model.is_open(self, pair: Pair) -> Bool {
  @ruled.all(row => if row.word == "reject" { row.pair != pair } else { not clash(row.pair, pair) })
}

fn Model.difference(self, a: Str, b: Str) -> Int? {
  @confusions.difference(a.char_list(), b.char_list())
}

fn Model.length(self, pair: Pair) -> Duration { @all[pair.exit].time - @all[pair.entry].time }

// Every entry with every later exit whose plate is similar.
fn Model.pairs(self) -> List<Pair> {
  var pairs = List<Pair>()
  for entry, first in @all {
    for exit, second in @all {
      if first.direction != :entry or second.direction != :exit { continue }
      if first.time < second.time and @difference(first.plate, second.plate) is not none {
        pairs.push(Pair { entry, exit })
      }
    }
  }

  pairs
}

fn Model.clear_stays(self) -> List<Pair> {
  @pairs().filter(pair => {
    plate = @all[pair.entry].plate
    @all[pair.exit].plate == plate
      and @all[pair.entry + 1..pair.exit].all(between => between.plate != plate)
  })
}

fn Model.length_cost(self, length: Duration) -> Int {
  limit = @rules.long_stay
  if length > limit {
    return 25 + nearest(3.0 * (length.float_seconds() / limit.float_seconds()).log2())
  }

  hours = @clear_stays().filter(stay => @length(stay) <= limit).map(stay => @length(stay) / 1h)
  peak = hours.map(hour => weight_at(hour, hours)).max() else 0
  min(20, nearest(10.0 * (F64(peak + 20) / F64(weight_at(length / 1h, hours) + 20)).log10()))
}

// A stay counts twice at its own hour, and once at the hours on either side.
fn weight_at(hour: Int, hours: [Int]) -> Int {
  hours.sum(other => max(0, 2 - (other - hour).abs()))
}

fn nearest(points: F64) -> Int { points.round().to_int() else panic("it's finite") }

// A car may leave just as a stay begins, or arrive just as it ends.
fn Model.is_in_the_middle(self, index: Size, pair: Pair) -> Bool {
  reading = @all[index]
  if index == pair.entry or index == pair.exit { return false }
  if reading.time == @all[pair.entry].time { return reading.direction == :entry }
  if reading.time == @all[pair.exit].time { return reading.direction == :exit }
  @all[pair.entry].time < reading.time < @all[pair.exit].time
}

fn Model.score(self, pair: Pair) -> Int {
  entry = @all[pair.entry]
  exit = @all[pair.exit]
  difference = @difference(entry.plate, exit.plate) else panic("the plates are similar")
  hundredths = difference * (50 + min(entry.confidence, exit.confidence))
    + 10 * (100 - entry.confidence)
    + 10 * (100 - exit.confidence)
  var score = 60 - hundredths / 100 - @length_cost(@length(pair))
  for index, other in @all {
    if other.plate != entry.plate and other.plate != exit.plate { continue }
    if not @is_in_the_middle(index, pair) { continue }
    gap = if other.direction == :entry { other.time - entry.time } else { exit.time - other.time }
    score -= if gap <= 1h { 3 } else { 15 + other.confidence * 3 / 10 }
  }

  score
}

fn Model.possible(self) -> List<Candidate> {
  @pairs().map(pair => Candidate { pair, score: @score(pair) }).filter(one => one.score > 0)
}

fn clash(a: Pair, b: Pair) -> Bool { a.entry == b.entry or a.exit == b.exit }

fn best_total(possible: [Candidate]) -> Int {
  first = possible.first() else return 0
  max(best_total(possible[1..]), best_total_with(first, possible))
}

fn best_total_with(taken: Candidate, possible: [Candidate]) -> Int {
  taken.score + best_total(possible.filter(other => not clash(other.pair, taken.pair)))
}

fn Model.is_during(self, index: Size, pair: Pair) -> Bool {
  if index == pair.entry or index == pair.exit { return false }
  Reading { time, direction, .. } = @all[index]
  arrival = @all[pair.entry].time
  departure = @all[pair.exit].time
  arrival <= time <= departure
    or (direction == :exit and arrival - 5m <= time < arrival)
    or (direction == :entry and departure < time <= departure + 5m)
}

fn fits(part: Str, plate: Str) -> Bool {
  wanted = plate.char_list()
  if part.char_count() != wanted.size { return false }
  var agreed = 0
  for at, character in part.char_list() {
    if character == '?' { continue }
    if character != wanted[at] { return false }
    agreed += 1
  }

  agreed >= 3
}

fn Model.is_seen_between(self, pair: Pair, chosen: [Candidate]) -> Bool {
  sound = chosen.filter(one => one.score >= 30 and @length(one.pair) <= @rules.long_stay)
  for index, other in @all {
    if not @is_during(index, pair) { continue }
    is_decided = @decided_stays().any(row => row.pair.entry == index or row.pair.exit == index)
    is_explained = is_decided or sound.any(one => one.pair.entry == index or one.pair.exit == index)
    is_unmatched =
      not is_decided and chosen.all(one => one.pair.entry != index and one.pair.exit != index)
    is_known = @decided_stays().any(row => row.plate == other.plate)
      or sound.any(
        one => [one.pair.entry, one.pair.exit].all(end => @all[end].plate == other.plate)
      )
    for end in [pair.entry, pair.exit] {
      if other.plate == @all[end].plate { return true }
      if is_unmatched and fits(other.plate, @all[end].plate) { return true }
      difference = @difference(@all[end].plate, other.plate) else continue
      if not is_explained and not (is_known and difference >= 24) { return true }
    }
  }

  false
}

fn Model.times_read(self, plate: Str) -> Int { @all.count(reading => reading.plate == plate) }

fn Model.trust(self, index: Size) -> Int {
  plate = @all[index].plate
  if plate.contains("?") { return 0 }
  is_overshadowed = @all.any(other => {
    @difference(plate, other.plate) is not none
      and @times_read(other.plate) >= 3 * @times_read(plate)
  })

  @all[index].confidence
    - if is_overshadowed and @all[index].replaced_plate is none { 40 } else { 0 }
}

// The end whose plate is billed, and then the other.
fn Model.ends_by_trust(self, pair: Pair) -> (Size, Size) {
  is_entry_first = @trust(pair.entry) >= @trust(pair.exit)
  if is_entry_first { (pair.entry, pair.exit) } else { (pair.exit, pair.entry) }
}

fn Model.plate(self, pair: Pair) -> Str { @all[@ends_by_trust(pair).0].plate }

fn Model.plates(self, pair: Pair, shown: Str) -> List<Text> {
  as_read = [@all[pair.entry], @all[pair.exit]].map(end => end.replaced_plate else end.plate)
  (as_read + ["{shown}"]).filter(plate => plate != "")
}

// `other` is the plate that `b` shows.
fn Model.may_be_one_visit(self, a: Pair, b: Pair, other: Str) -> Bool {
  plate = @plate(a)
  (first_in, last_in) = (min(a.entry, b.entry), max(a.entry, b.entry))
  (first_out, last_out) = (min(a.exit, b.exit), max(a.exit, b.exit))
  if plate == other and @all[last_in].time < @all[first_out].time { return true }
  @all[last_in].time - @all[first_in].time <= 1m
    and @all[last_out].time - @all[first_out].time <= 1m
    and @plates(a, plate).any(first => {
      @plates(b, other).any(second => first == second or @difference(first, second) is not none)
    })
}

fn Model.doubts(self, one: Candidate, chosen: [Candidate], rivals: [Candidate]) -> List<Doubt> {
  arrival = @all[one.pair.entry].time
  departure = @all[one.pair.exit].time
  (billed, other) = @ends_by_trust(one.pair)
  Doubt.all.filter(doubt => match doubt {
    :outage => @rules.outages.any(outage => {
      max(outage.start, arrival) <= min(outage.end else departure, departure)
    })
    :close_rival => rivals.any(rival => clash(rival.pair, one.pair))
    :long_stay => departure - arrival > @rules.long_stay
    :seen_between => @is_seen_between(one.pair, chosen)
    :weak_match => one.score < 30
    :unsure_plate => @trust(billed) < 50
      or (@all[billed].plate != @all[other].plate and @trust(billed) - @trust(other) < 15)
      or (@all[billed].plate != @all[other].plate
        and not @all[other].plate.contains("?")
        and @all[other].confidence >= @all[billed].confidence + 15)
    :parked_twice => @decided_stays().any(row => @may_be_one_visit(one.pair, row.pair, row.plate))
      or chosen.any(second => {
        second != one and @may_be_one_visit(one.pair, second.pair, @plate(second.pair))
      })
  })
}

// Several choices may tie, so the model takes the program's, once it's seen to be one of the best.
fn expect_as_modeled(all: [Reading], rules: Rules, ruled: [Ruling] = []) {
  decisions = samples.decisions_of(ruled.map(row => row.line(all)).join("\n"))
  lot = Timeline.new(all, samples.confusions(), stay_plates(decisions))
  model = Model { all, confusions: samples.confusions(), rules, ruled }
  expect candidates.find(lot, rules.long_stay).sorted_by(one => (one.pair.entry, one.pair.exit))
    == model.possible()

  possible = model.possible().filter(one => model.is_open(one.pair))
  outcome = pairing.pair_up(lot, rules, rulings.of(decisions, lot, rules.tariff))
  chosen = outcome.stays.map(stay => Candidate { pair: stay.pair, score: stay.score })
  best = best_total(possible)
  expect chosen.all(one => possible.has(one)) and chosen.sum(one => one.score) == best

  rivals =
    possible.filter(one => not chosen.has(one) and best_total_with(one, possible) >= best - 10)
  expect outcome.rivals.sorted_by(one => (one.pair.entry, one.pair.exit)) == rivals
  for at, stay in outcome.stays {
    expect stay.doubts == model.doubts(chosen[at], chosen, rivals)
    expect stay.plate == model.all[model.ends_by_trust(stay.pair).0].plate
  }
}

// Each run is cheap, and few of them meet any one rule's edge, so a seed makes many.
test "the stays, scores, rivals, doubts and plates are the plain model's" (seed: u32) {
  var rng = random.new(seed)
  for _ in 0..10 {
    rules = samples.rules(["1 12:00 13:00"], long_stay: 1h * [6, 16, 30][rng.below(3)])
    expect_as_modeled(samples.readings_of(random_lines(edit rng).join("\n")), rules)
  }
}

test "the pairing around bills, waivers and rejections is the plain model's" (seed: u32) {
  var rng = random.new(seed)
  for _ in 0..10 {
    rules = samples.rules(["1 12:00 13:00"], long_stay: 1h * [6, 16, 30][rng.below(3)])
    all = samples.readings_of(random_lines(edit rng).join("\n"))
    expect_as_modeled(all, rules, random_rulings(all, edit rng))
  }
}

test "the pairing of corrected readings is the plain model's" (seed: u32) {
  var rng = random.new(seed)
  for _ in 0..10 {
    var all = samples.readings_of(random_lines(edit rng).join("\n"))
    correct_at_random(edit all, edit rng)
    ruled: List<Ruling> = if rng.chance(0.5) { random_rulings(all, edit rng) } else { [] }
    expect_as_modeled(all, samples.rules(), ruled)
  }
}

// Takes one passage at a time from what's left. Returns "ID KEPT_ID" for each repeat, sorted.
// `rows` are lines for `samples.decisions_csv`.
pub fn plain_repeats(lines: [Text], window: Duration, rows: [Text]) -> List<Text> {
  must_keep = billed_or_waived_ids(rows)
  var repeats = List<Text>()
  var left = samples.readings_of(lines.join("\n"))
    .filter(one => one.plate != "" and not one.plate.contains("?"))
  while left.min_by(one => one.time) is some(first) {
    passage = left.filter(one => {
      one.plate == first.plate
        and one.direction == first.direction
        and one.time <= first.time + window
    })

    var choices = passage.filter(one => must_keep.any(id => id == one.id))
    if choices.is_empty() { choices = passage }
    choices = choices.filter(one => choices.all(other => other.confidence <= one.confidence))
    choices = choices.filter(one => choices.all(other => one.time <= other.time))
    kept_id = choices.map(one => one.id).sorted()[0]
    for one in passage {
      if one.id != kept_id and not must_keep.any(id => id == one.id) {
        repeats.push("{one.id} {kept_id}")
      }
    }

    left = left.filter(one => not passage.has(one))
  }

  repeats.sorted()
}

// The ids in those of these lines that bill or waive.
fn billed_or_waived_ids(rows: [Text]) -> List<Str> {
  var ids = List<Str>()
  for row in rows {
    if row.words().list() is ["bill" | "waive", entry, exit, ..] { ids += [entry, exit] }
  }

  ids
}

test "the repeats, and what's kept for each, are the plain model's" (seed: u32) {
  var rng = random.new(seed)
  for _ in 0..10 {
    lines = random_lines_with_repeats(edit rng)
    window = random_window(edit rng)
    rows: List<Text> = if rng.chance(0.5) { random_ruling_lines(lines, edit rng) } else { [] }
    sifted = passages.set_aside(
      samples.readings_of(lines.join("\n")),
      window,
      samples.decisions_of(rows.join("\n")),
    )
    expect sifted.repeats.map(one => "{one.reading.id} {one.kept_id}").sorted()
      == plain_repeats(lines, window, rows)
  }
}
