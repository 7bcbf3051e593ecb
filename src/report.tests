import csv
import random
import ./ledger { Rules }
import ./samples

fn report_of(lines: Str, rules: Rules = samples.rules()) -> Report {
  lot = samples.timeline_of(lines)
  of(lot, pairing.pair_up(lot, rules), rules.tariff)
}

const mixed_day = """
  a 1 07:00 entry AB10CDE 0.8
  b 1 07:10 entry LM44NPR 1
  c 1 07:20 entry XY77XYX 0.9
  d 1 07:30 entry AB1OCDE 0.9
  e 1 09:00 exit  XY77XYX 0.9
  f 1 17:00 exit  AB1?CDE 0.6
  g 1 18:00 exit  =SUM(A1) 0.05
  h 2 15:10 exit  LM44NPR 1
  """

test "only firm stays are in the file for billing" {
  report = report_of(mixed_day)
  expect report.firm.text.lines()[1..] == [
    "XY77XYX,2.00,100,58,c,2027-02-01T07:20:00Z,XY77XYX,0.90,e,2027-02-01T09:00:00Z,XY77XYX,0.90",
  ]
  expect report.summary == "1 firm stay, 2 doubtful stays, 2 unmatched readings"
}

test "a rival is listed in the same case as the stay that it competes with" {
  rows = csv.rows(report_of(mixed_day).review.text, ',')
  expect rows.map(row => (row[..8] + [row[11]]).join(",")) == [
    "case,role,doubts,plate,fee,minutes,score,entry_id,exit_id",
    "1,proposed,long_stay,LM44NPR,12.50,1920,32,b,h",
    "2,proposed,close_rival,AB1OCDE,4.50,570,42,d,f",
    "2,rival,,,4.50,600,41,a,f",
  ]
}

test "a stay's row names all of its doubts" {
  report = report_of("a 1 07:00 entry AB12CDE 0.4\nb 2 07:00 exit AB12CDE 0.4", samples.rules([
    "1 12:00 13:00",
  ]))
  expect csv.rows(report.review.text, ',')[1][2] == "outage long_stay weak_match unsure_plate"
}

test "an unmatched reading names its case, and can't run as a formula" {
  expect csv.rows(report_of(mixed_day).unmatched.text, ',').map(row => row.join(",")) == [
    "id,time,plate,confidence,direction,case",
    "a,2027-02-01T07:00:00Z,AB10CDE,0.80,entry,2",
    "g,2027-02-01T18:00:00Z,'=SUM(A1),0.05,exit,",
  ]
}

// A few similar plates on a coarse clock, so that there are many ties and rivals.
fn crowded_lines(edit rng: random.Rng) -> List<Text> {
  List.filled_by(rng.below(14), id => {
    time = "{1 + rng.below(2)} {(rng.below(8) * 3).zero_pad(2)}:00"
    direction = ["entry", "exit"][rng.below(2)]
    plate = ["AB12CDE", "AB12CDE", "A812CDE", "A?12CDE", "AB12CD", "XY99XYX", "-"][rng.below(7)]
    "r{id} {time} {direction} {plate} {["0.3", "0.7", "1"][rng.below(3)]}"
  })
}

data Listed {
  role: Text = "firm",
  entry_id: Text,
  exit_id: Text,
  entry_time: Moment,
  exit_time: Moment,
}

Listed is csv.Csv

fn texts_of(report: Report) -> List<Text> {
  [report.firm.text, report.review.text, report.unmatched.text, report.summary]
}

test "the files keep the rules, whatever the readings and their order" (seed: u32) {
  var rng = random.new(seed), lines = crowded_lines(edit rng)
  rules = samples.rules(["2 10:00 11:00"])
  report = report_of(lines.join("\n"), rules)
  firm = csv.decode<Listed>(report.firm.text, ',', csv.RecordOptions { allow_missing: ["role"] })
  review = csv.decode<Listed>(report.review.text, ',')

  stays = firm + review.filter(row => row.role == "proposed")
  ids = stays.map(row => row.entry_id)
    + stays.map(row => row.exit_id)
    + csv.rows(report.unmatched.text, ',')[1..].map(row => row[0])
  expect ids.sorted() == List.filled_by(lines.size, id => "r{id}").sorted()
  expect (firm + review).all(row => row.entry_time < row.exit_time)

  outage = rules.outages[0].start
  for billed in firm {
    expect billed.exit_time - billed.entry_time <= 16h
    expect billed.exit_time < outage or outage + 1h < billed.entry_time
    expect review.all(row => row.entry_id != billed.entry_id and row.exit_id != billed.exit_id)
  }

  rng.shuffle(edit lines)
  expect texts_of(report_of(lines.join("\n"), rules)) == texts_of(report)
}

data Reviewed { case: Int, role: Text, entry_id: Text, exit_id: Text, entry_time: Moment }

Reviewed is csv.Csv

// The readings that `start` leads to, by way of rows that share one.
fn linked_readings(start: Reviewed, rows: [Reviewed]) -> Set<Text> {
  var ids = Set.of([start.entry_id])
  for _ in rows {
    for row in rows {
      if ids.has(row.entry_id) or ids.has(row.exit_id) { ids.extend([row.entry_id, row.exit_id]) }
    }
  }

  ids
}

test "a case is just the rows that are linked by their readings, and cases are in order" (
  seed: u32,
) {
  var rng = random.new(seed)
  report = report_of(crowded_lines(edit rng).join("\n"))
  rows = csv.decode<Reviewed>(report.review.text, ',')
  for row in rows {
    linked = linked_readings(row, rows)
    expect rows.all(other => (other.case == row.case) == linked.has(other.entry_id))
  }

  firsts = rows.chunks_by(row => row.case).map(case => case[0])
  expect firsts.map(row => row.case) == List.filled_by(firsts.size, at => at + 1)
  expect firsts.all(row => row.role == "proposed") and firsts.map(row => row.entry_time).is_sorted()

  for cells in csv.rows(report.unmatched.text, ',')[1..] {
    in_rival = rows.first_where(row => row.entry_id == cells[0] or row.exit_id == cells[0])
    expect cells[5] == if in_rival is some(row) { "{row.case}" } else { "" }
  }
}
