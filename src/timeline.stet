// The period's readings, indexed by plate. A reading is known by its place in `readings`.
import ./near_plates { Near }
import ./partial_plates
import ./plates { Confusions }
import ./readings { Reading }

pub data Pair { entry: Size, exit: Size }

pub fn Pair.has(self, reading: Size) -> Bool { reading == @entry or reading == @exit }

pub type Timeline {
  pub readonly readings: List<Reading>,
  pub readonly plate_of: List<Size>,       // By reading.
  pub readonly gate_plate_of: List<Size>,  // By reading, before any correction.
  pub readonly numbers: Map<Text, Size>,   // Each plate's number, by its spelling.
  readings_of: List<List<Size>>,           // By plate.
  exits_of: List<List<Size>>,              // By plate.
  near: List<List<Near>>,                  // By plate.
  fitting: List<List<Size>>,               // By plate.
}
  claim readings.is_in_time_order(@readings)
  claim @plate_of.size == @readings.size and @gate_plate_of.size == @readings.size
  claim lists_every_reading(@readings_of, @plate_of) and lists_no_others(@readings_of, @plate_of)
  claim every plate, seen in @readings_of { seen.size == @plate_of.count_of(plate) }
  claim lists_no_others(@exits_of, @plate_of)
  claim every exits in @exits_of {
    every exit in exits { @readings[exit].direction == :exit }
  }
  claim @near.size == @readings_of.size
  claim every matches in @near {
    every near in matches { near.plate < @near.size }
  }
  // A blank plate is near no plate, and none is near it.
  claim every at, reading in @readings {
    every plate, matches in @near {
      every near in matches {
        if reading.plate.is_empty() { @plate_of[at] != plate and @plate_of[at] != near.plate }
      }
    }
  }
  // Two readings have the same number just when they have the same plate.
  claim every a, first in @readings {
    every b, second in @readings {
      (@plate_of[a] == @plate_of[b]) == (first.plate == second.plate)
    }
  }
  claim @numbers.size == @readings_of.size
  claim every at, reading in @readings { @numbers.get(reading.plate) == @plate_of[at] }
  claim every at, reading in @readings { @numbers.get(reading.gate_plate()) == @gate_plate_of[at] }
  claim every text, number in @numbers {
    number < @readings_of.size and @numbers.keys().get(number) == text
  }
  claim @fitting.size == @readings_of.size
  claim every parts in @fitting {
    every part in parts { part < @fitting.size }
  }
  claim every a, whole in @readings {
    every b, part in @readings {
      @fitting[@plate_of[a]].has(@plate_of[b]) == plates.fits(part.plate, whole.plate)
    }
  }

spec fn lists_every_reading(readings_of: [List<Size>], plate_of: [Size]) -> Bool {
  every reading, plate in plate_of { plate < readings_of.size and readings_of[plate].has(reading) }
}

// Each plate's list has only that plate's readings, in order.
spec fn lists_no_others(readings_of: [List<Size>], plate_of: [Size]) -> Bool {
  every plate, seen in readings_of {
    every at, reading in seen {
      plate_of.get(reading) == plate and every earlier in 0..at { seen[earlier] < reading }
    }
  }
}

// `other_plates`, and those that corrections replaced, get numbers and near plates too, though they
// may have no readings.
pub fn Timeline.new(
  take in_order: List<Reading>,
  confusions: Confusions,
  other_plates: [Text] = [],
) -> Timeline {
  proved require readings.is_in_time_order(in_order)
  claim result.readings == old in_order
  claim every plate in other_plates { result.numbers.has(plate) }

  var numbers = Map<Text, Size>(), plate_of = List<Size>(), readings_of = List<List<Size>>()
  for index, reading in in_order {
    invariant plate_of.size == index and numbers.size == readings_of.size
    invariant lists_every_reading(readings_of, plate_of) and lists_no_others(readings_of, plate_of)
    invariant every done in 0..index { numbers.get(in_order[done].plate) == plate_of[done] }
    invariant every text, number in numbers {
      number < readings_of.size and numbers.keys()[number] == text
    }

    plate = numbers.get_or_insert(reading.plate, readings_of.size)
    if plate == readings_of.size { readings_of.push([]) }
    plate_of.push(plate)
    readings_of[plate].push(index)
  }

  others = other_plates + in_order.filter_map(reading => reading.replaced_plate)
  for at, other in others {
    invariant numbers.size == readings_of.size
    invariant every done in others[..at] { numbers.has(done) }
    invariant lists_every_reading(readings_of, plate_of) and lists_no_others(readings_of, plate_of)
    invariant every plate, seen in readings_of { seen.size == plate_of.count_of(plate) }
    invariant every index, reading in in_order { numbers.get(reading.plate) == plate_of[index] }
    invariant every text, number in numbers {
      number < readings_of.size and numbers.keys()[number] == text
    }

    if numbers.get_or_insert(other, readings_of.size) == readings_of.size { readings_of.push([]) }
  }

  gate_plate_of = in_order.map(reading => {
    numbers.get(reading.gate_plate()) else panic("every plate has a number")
  })

  exits_of = readings_of.map(seen => seen.filter(reading => in_order[reading].direction == :exit))
  near = near_plates.find(numbers.keys(), confusions)
  fitting = partial_plates.find(numbers.keys())
  Timeline {
    readings: in_order,
    plate_of,
    gate_plate_of,
    numbers,
    readings_of,
    exits_of,
    near,
    fitting,
  }
}

pub fn Timeline.number_of(self, plate: Str) -> Size {
  @numbers.get(plate) else panic("the timeline was given every plate")
}

pub fn Timeline.is_blank(self, plate: Size) -> Bool { @numbers.get("") == plate }

pub fn Timeline.length(self, pair: Pair) -> Duration {
  @readings[pair.exit].time - @readings[pair.entry].time
}

// The plates that could be the same car as this one. There are none if it's unreadable.
pub fn Timeline.plates_near(self, plate: Size) -> [Near] { @near[plate] }

// The plates that could be what a gate made out of this one.
pub fn Timeline.plates_fitting(self, plate: Size) -> [Size] { @fitting[plate] }

// The plates that were read at the two ends, each once.
pub fn Timeline.plates(self, pair: Pair) -> List<Size> {
  at_entry = @plate_of[pair.entry]
  at_exit = @plate_of[pair.exit]
  if at_entry == at_exit { [at_entry] } else { [at_entry, at_exit] }
}

pub fn Timeline.times_read(self, plate: Size) -> Size {
  claim result == @plate_of.count_of(plate)

  @readings_of[plate].size
}

pub spec fn Timeline.is_of_plate(self, reading: Size, plate: Size) -> Bool {
  reading < @readings.size and @plate_of[reading] == plate
}

pub fn Timeline.exits_after(self, plate: Size, time: Moment) -> [Size] {
  claim every exit in result {
    @is_of_plate(exit, plate) and @readings[exit].direction == :exit and time < @readings[exit].time
  }

  all = @exits_of[plate]
  all[all.partition_point(exit => @readings[exit].time <= time)..]
}

fn Timeline.readings_from(self, plate: Size, start: Moment) -> [Size] {
  claim every reading: Size {
    result.has(reading) == (@is_of_plate(reading, plate) and start <= @readings[reading].time)
  }

  all = @readings_of[plate]
  all[all.partition_point(reading => @readings[reading].time < start)..]
}

// The readings of a plate from `start` to `end`, inclusive.
pub fn Timeline.readings_between(self, plate: Size, start: Moment, end: Moment) -> [Size] {
  claim every reading: Size {
    result.has(reading)
      == (@is_of_plate(reading, plate) and start <= @readings[reading].time <= end)
  }

  later = @readings_from(plate, start)
  later[..later.partition_point(reading => @readings[reading].time <= end)]
}

// The readings of a plate from the pair's entry to its exit, inclusive.
pub fn Timeline.readings_during(self, plate: Size, pair: Pair) -> [Size] {
  require pair.entry < @readings.size, pair.exit < @readings.size
  claim every reading: Size {
    result.has(reading)
      == (@is_of_plate(reading, plate)
        and @readings[pair.entry].time <= @readings[reading].time <= @readings[pair.exit].time)
  }

  @readings_between(plate, @readings[pair.entry].time, @readings[pair.exit].time)
}

// Whether the same car could not have made both this reading and the stay. It may have left just as
// the stay began, or come back just as it ended.
pub fn Timeline.interrupts(self, reading: Size, pair: Pair) -> Bool {
  if pair.has(reading) { return false }
  start = @readings[pair.entry].time
  end = @readings[pair.exit].time
  time = @readings[reading].time
  match @readings[reading].direction {
    :entry => start <= time < end
    :exit => start < time <= end
  }
}

// A stay that needs no guessing: an entry, and as the very next reading of that plate, an exit.
pub spec fn Timeline.is_clear_stay(self, pair: Pair) -> Bool {
  pair.entry < pair.exit < @readings.size
    and is_in_order(@readings, pair)
    and @plate_of[pair.entry] == @plate_of[pair.exit]
    and not @plates_near(@plate_of[pair.entry]).is_empty()
    and every between in pair.entry + 1..pair.exit { @plate_of[between] != @plate_of[pair.entry] }
}

pub fn Timeline.clear_stays(self) -> List<Pair> {
  claim every pair: Pair { result.has(pair) == @is_clear_stay(pair) }

  var stays = List<Pair>()
  for plate, seen in @readings_of {
    if @near[plate].is_empty() { continue }
    for at in 1..seen.size {
      invariant every pair: Pair {
        stays.has(pair)
          == (@is_clear_stay(pair)
            and (@plate_of[pair.entry] < plate
              or (@plate_of[pair.entry] == plate and seen[..at - 1].has(pair.entry))))
      }

      pair = Pair { entry: seen[at - 1], exit: seen[at] }
      if is_in_order(@readings, pair) { stays.push(pair) }
    }
  }

  stays
}

pub fn is_in_order(all: [Reading], pair: Pair) -> Bool {
  all[pair.entry].direction == :entry
    and all[pair.exit].direction == :exit
    and all[pair.entry].time < all[pair.exit].time
}
