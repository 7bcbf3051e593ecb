// What the scenes share: ways to run the command, and to read what it wrote in week/.
import csv
import server/scenarios { CommandResult, read_file, run_command, write_file }
import /src/main { inputs }
import /src/samples

pub const pair_header =
  "entry_id,entry_time,entry_plate,entry_confidence,exit_id,exit_time,exit_plate,exit_confidence"

// These columns of each row, joined by spaces.
pub fn columns_of(path: Str, names: [Str]) -> List<Text> {
  text = read_file(path) else panic("the file was written")
  var reader = csv.named_reader(text, ','), rows = List<Text>()
  while reader.next() {
    rows.push(names.map(name => reader.get(name) else panic("it's a column")).join(" "))
  }

  rows
}

// Runs the command on these readings. Returns its summary, then the plate of each firm stay, and
// then the role, doubts and plate of each row for review.
pub fn verdicts(lines: Str, options: Str = "") -> List<Text> {
  write_file("readings.csv", samples.readings_csv(lines))
  result = run_command("{inputs} --out week {options}")
  expect result.exit_code == 0
  [result.stdout]
    + columns_of("week/firm.csv", ["plate"]).map(plate => "firm {plate}")
    + columns_of("week/review.csv", ["role", "doubts", "plate"])
}

pub fn decided_fees() -> List<Text> { columns_of("week/decided.csv", ["decision", "plate", "fee"]) }

pub fn repeats_listed() -> List<Text> { columns_of("week/repeats.csv", ["id", "kept_id"]) }

pub fn expect_refusal(options: Str, message: Str) {
  expect run_command("{inputs} --out week {options}")
    == CommandResult { exit_code: 1, stderr: "pair-stays: {message}\n" }
  expect read_file("week/firm.csv") is none and read_file("week/decided.csv") is none
}

// A day's stay of this plate on each of those days.
pub fn regular_stays(plate: Str, days: [Int]) -> Text {
  var lines = ""
  for day in days {
    lines.add("{plate}in{day} {day} 07:00 entry {plate} 0.95\n")
    lines.add("{plate}out{day} {day} 17:00 exit {plate} 0.95\n")
  }

  lines
}
