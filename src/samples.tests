// Short ways to write a lot's inputs in tests.
import ./decisions { Decision }
import ./ledger { Rules }
import ./outages
import ./plates { Confusions }
import ./readings { Reading }
import ./tariff
import ./timeline { Timeline }

pub fn confusions() -> Confusions {
  plates.parse_confusions("first,second\n8,B\n0,O\n0,D\n1,I\n2,Z\n5,S\n6,G\n")
}

// Day 1 is the 1st of February 2027. The clock may leave out its seconds.
pub fn timestamp(day: Str, clock: Str) -> Text {
  "2027-02-{day.pad_start(2, '0')}T{clock}{if clock.count(":") == 1 { ":00" } else { "" }}Z"
}

// Each line is "ID DAY HH:MM entry|exit PLATE CONFIDENCE".
pub fn readings_csv(lines: Str) -> Text {
  var text = "id,time,direction,plate,confidence\n"
  for line in lines.lines() {
    [id, day, clock, direction, plate, confidence] = line.words().list() else panic("six words")
    text.add("{id},{timestamp(day, clock)},{direction},{plate},{confidence}\n")
  }

  text
}

pub fn readings_of(lines: Str) -> List<Reading> { readings.parse(readings_csv(lines)) }

pub fn timeline_of(lines: Str, other_plates: [Text] = []) -> Timeline {
  Timeline.new(readings_of(lines), confusions(), other_plates)
}

pub const tariff_csv = "up_to_minutes,fee\n15,0\n120,2\n720,4.50\n1440,8\n"

// Each outage is "DAY HH:MM HH:MM".
pub fn rules(outage_times: [Str] = [], long_stay: Duration = 16h) -> Rules {
  var text = "start,end\n"
  for outage in outage_times {
    [day, start, end] = outage.words().list() else panic("three words")
    text.add("{timestamp(day, start)},{timestamp(day, end)}\n")
  }

  Rules { tariff: tariff.parse(tariff_csv), outages: outages.parse(text), long_stay }
}

// Each line is "bill|waive|reject ENTRY EXIT" or "correct|discard ID", and then any plate.
pub fn decisions_csv(lines: Str) -> Text {
  var text = "decision,entry_id,exit_id,id,plate\n"
  for line in lines.lines() {
    words = line.words().list()
    text.add(match words[0] {
      "correct" | "discard" => "{words[0]},,,{words[1]},{words.get(2) else ""}\n"
      else => "{words[0]},{words[1]},{words[2]},,{words.get(3) else ""}\n"
    })
  }

  text
}

pub fn decisions_of(lines: Str) -> List<Decision> {
  decisions.parse("decisions.csv", decisions_csv(lines))
}
