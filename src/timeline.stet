// The period's readings, indexed by plate. A reading is known by its place in `readings`.
import ./near_plates { Near }
import ./plates { Confusions }
import ./readings { Reading }

pub data Pair { entry: Size, exit: Size }

pub type Timeline {
  pub readonly readings: List<Reading>,  // In order of time.
  pub readonly plate_of: List<Size>,     // By reading.
  readings_of: List<List<Size>>,         // By plate, in order of time.
  near: List<List<Near>>,                // By plate.
}

// The readings have to be in order of time.
pub fn Timeline.new(take in_order: List<Reading>, confusions: Confusions) -> Timeline {
  var numbers = Map<Text, Size>(), plate_of = List<Size>(), readings_of = List<List<Size>>()
  for index, reading in in_order {
    plate = numbers.get_or_insert(reading.plate, readings_of.size)
    if plate == readings_of.size { readings_of.push([]) }
    plate_of.push(plate)
    readings_of[plate].push(index)
  }

  near = near_plates.find(numbers.keys(), confusions)
  Timeline { readings: in_order, plate_of, readings_of, near }
}

pub fn Timeline.length(self, pair: Pair) -> Duration {
  @readings[pair.exit].time - @readings[pair.entry].time
}

// The plates that could be the same car as this one. There are none if it's unreadable.
pub fn Timeline.plates_near(self, plate: Size) -> [Near] { @near[plate] }

// The plates that were read at the two ends, without repeats.
pub fn Timeline.plates(self, pair: Pair) -> List<Size> {
  at_entry = @plate_of[pair.entry]
  at_exit = @plate_of[pair.exit]
  if at_entry == at_exit { [at_entry] } else { [at_entry, at_exit] }
}

pub fn Timeline.times_read(self, plate: Size) -> Size { @readings_of[plate].size }

pub fn Timeline.readings_from(self, plate: Size, start: Moment) -> [Size] {
  all = @readings_of[plate]
  all[all.partition_point(reading => @readings[reading].time < start)..]
}

// The readings of a plate from the pair's entry to its exit, inclusive.
pub fn Timeline.readings_during(self, plate: Size, pair: Pair) -> [Size] {
  later = @readings_from(plate, @readings[pair.entry].time)
  later[..later.partition_point(reading => @readings[reading].time <= @readings[pair.exit].time)]
}

// Whether the same car could not have made both this reading and the stay. It may have left just as
// the stay began, or come back just as it ended.
pub fn Timeline.interrupts(self, reading: Size, pair: Pair) -> Bool {
  if reading == pair.entry or reading == pair.exit { return false }
  start = @readings[pair.entry].time
  end = @readings[pair.exit].time
  time = @readings[reading].time
  match @readings[reading].direction {
    :entry => start <= time < end
    :exit => start < time <= end
  }
}

// The stays that need no guessing: an entry, and as the very next reading of that plate, an exit.
pub fn Timeline.clear_stays(self) -> List<Pair> {
  var stays = List<Pair>()
  for plate, seen in @readings_of {
    if @near[plate].is_empty() { continue }
    for at in 1..seen.size {
      pair = Pair { entry: seen[at - 1], exit: seen[at] }
      if is_in_order(@readings, pair) { stays.push(pair) }
    }
  }

  stays
}

pub fn is_in_order(all: [Reading], pair: Pair) -> Bool {
  all[pair.entry].direction == :entry
    and all[pair.exit].direction == :exit
    and all[pair.entry].time < all[pair.exit].time
}
