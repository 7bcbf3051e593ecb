// Short ways to write a lot's inputs in tests.
import ./plates { Confusions }
import ./readings
import ./timeline { Timeline }

pub fn confusions() -> Confusions {
  plates.parse_confusions("first,second\n8,B\n0,O\n0,D\n1,I\n2,Z\n5,S\n6,G\n")
}

// Day 1 is the 1st of February 2027.
pub fn timestamp(day: Str, clock: Str) -> Text { "2027-02-{day.pad_start(2, '0')}T{clock}:00Z" }

// Each line is "ID DAY HH:MM entry|exit PLATE CONFIDENCE".
pub fn readings_csv(lines: Str) -> Text {
  var text = "id,time,direction,plate,confidence\n"
  for line in lines.lines() {
    [id, day, clock, direction, plate, confidence] = line.words().list() else panic("six words")
    text.add("{id},{timestamp(day, clock)},{direction},{plate},{confidence}\n")
  }

  text
}

pub fn timeline_of(lines: Str) -> Timeline {
  Timeline.new(readings.parse(readings_csv(lines)), confusions())
}
