import random { Rng }
import time

fn at(clock: Str) -> Moment { time.parse("2027-02-01T{clock}:00Z") else panic("a time") }

test "any overlap counts, even at an end" {
  outages = parse("gate,start,end\nnorth,2027-02-01T12:00:00Z,2027-02-01T14:00:00+01:00\n")
  expect any_between(outages, at("08:00"), at(each("12:00", "12:30", "17:00")))
  expect any_between(outages, at(each("12:30", "13:00")), at("17:00"))
  expect any_between(outages, at("12:10"), at("12:20"))
  expect not any_between(outages, at("08:00"), at("11:59"))
  expect not any_between(outages, at("13:01"), at("17:00"))
  expect not any_between([], at("08:00"), at("17:00"))
}

test "an outage with no end goes on" {
  outages = parse("start,end\n2027-02-01T12:00:00Z,\n")
  expect any_between(outages, at("22:00"), at("23:00"))
  expect not any_between(outages, at("08:00"), at("11:00"))
}

test "an outage can't end before it starts" {
  expect parse("start,end\n2027-02-01T12:00:00Z,2027-02-01T11:00:00Z\n") fails input.Invalid {
    message: "line 2: end is before start",
  }
}

test "an outage may last just an instant" {
  outages = parse("start,end\n2027-02-01T12:00:00Z,2027-02-01T12:00:00Z\n")
  expect any_between(outages, at("08:00"), at("17:00"))
}

// From nothing to about 30 years, and as often microseconds as minutes or months.
fn any_length(edit rng: Rng) -> Duration {
  unit = [1us, 1s, 1m, 1h, 24h * 366][rng.below(5)]
  unit * rng.below([2, 30][rng.below(2)])
}

fn as_cell(moment: Moment, edit rng: Rng) -> Text {
  (offset, ahead) = [("Z", 0m), ("+01:00", 60m), ("-09:30", -570m)][rng.below(3)]
  time.format(moment + ahead).replace("Z", offset)
}

// The file has other columns and blank rows, and its lines may end in either way.
fn as_file(outages: [Outage], edit rng: Rng) -> Text {
  var columns: List<Text> = ["Start", "end", "gate", "note"]
  rng.shuffle(edit columns)
  var lines: List<Text> = [columns.join(",")]
  for outage in outages {
    if rng.chance(0.1) { lines.push(["", ",,,"][rng.below(2)]) }
    cells = columns.map(column => match column {
      "Start" => as_cell(outage.start, edit rng)
      "end" => if outage.end is some(end) {
        as_cell(end, edit rng)
      } else {
        " ".repeat(rng.below(2))
      }
      else => ["", "north", "#2", "\"cut, then\nmended\""][rng.below(4)]
    })

    lines.push(cells.join(","))
  }

  if rng.chance(0.5) { lines.push("") }
  lines.join(["\n", "\r\n"][rng.below(2)])
}

// They're in no order, and may repeat, share a start, overlap or have no end.
fn any_outages(count: Size, edit rng: Rng) -> List<Outage> {
  List.filled_by(count, _ => {
    start = at("12:00") + any_length(edit rng) - any_length(edit rng)
    Outage { start, end: if rng.chance(0.3) { none } else { start + any_length(edit rng) } }
  })
}

test "each outage in a file is read just as it was written" (seed: u32) {
  var rng = random.new(seed)
  outages = any_outages(rng.below(20), edit rng)
  expect parse(as_file(outages, edit rng)) == outages
}

test "a long file loses no outage" {
  var rng = random.new(1)
  outages = any_outages(20_000, edit rng)
  expect parse(as_file(outages, edit rng)) == outages
}
