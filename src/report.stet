// Writes the outcome as the three files that the operator gets.
import csv
import graph
import ./ledger { Stay }
import ./pairing { Outcome }
import ./readings { Reading }
import ./tariff { Money, Tariff }
import ./timeline { Pair, Timeline }

pub data Report { firm: Text, review: Text, unmatched: Text, summary: Text }

const stay_columns: List<Text> = ["plate", "fee", "minutes", "score"]
  + ["entry_id", "entry_time", "entry_plate", "entry_confidence"]
  + ["exit_id", "exit_time", "exit_plate", "exit_confidence"]

pub fn of(lot: Timeline, outcome: Outcome, prices: Tariff) -> Report {
  cases = case_numbers(outcome)
  firm_count = outcome.stays.count(stay => stay.is_firm())
  Report {
    firm: firm_csv(lot, outcome),
    review: review_csv(lot, outcome, cases, prices),
    unmatched: unmatched_csv(lot, outcome, cases),
    summary: [
      firm_count.with_noun("firm stay", "firm stays"),
      (outcome.stays.size - firm_count).with_noun("doubtful stay", "doubtful stays"),
      outcome.unmatched.size.with_noun("unmatched reading", "unmatched readings"),
    ].join(", "),
  }
}

// Doubtful stays and rivals that share readings have to be settled together, so they're one case.
// Returns the case of each reading that's in one. Cases are numbered from 1, in order of time.
fn case_numbers(outcome: Outcome) -> Map<Size, Int> {
  doubtful = outcome.stays.filter_map(stay => if stay.is_firm() { none } else { stay.pair })
  pairs = doubtful + outcome.rivals.map(rival => rival.pair)
  var groups = graph.UnionFind.new()
  for pair in pairs { _ = groups.union(pair.entry, pair.exit) }

  var numbers = Map<Size, Int>(), cases = Map<Size, Int>()
  for pair in pairs {
    next = numbers.size + 1
    number = numbers.get_or_insert(groups.find(pair.entry), next)
    cases[pair.entry] = number
    cases[pair.exit] = number
  }

  cases
}

fn firm_csv(lot: Timeline, outcome: Outcome) -> Text {
  var out = new_writer(stay_columns)
  for stay in outcome.stays {
    if stay.is_firm() { out.write_row(stay_cells(lot, stay)) }
  }

  out.take_text()
}

fn review_csv(lot: Timeline, outcome: Outcome, cases: Map<Size, Int>, prices: Tariff) -> Text {
  var rows = List<(Size, List<Text>)>()  // Each with its entry.
  for stay in outcome.stays {
    if stay.is_firm() { continue }
    heading: List<Text> = ["proposed", stay.doubts.map(doubt => doubt.name).join(" ")]
    rows.push((stay.pair.entry, heading + stay_cells(lot, stay)))
  }

  for rival in outcome.rivals {
    minutes = tariff.started_minutes(lot.length(rival.pair))
    heading: List<Text> = ["rival", "", ""]
    cells = pair_cells(lot, rival.pair, prices.fee(minutes), minutes, rival.score)
    rows.push((rival.pair.entry, heading + cells))
  }

  rows.sort_by_int(((entry, _)) => case_of(cases, entry))
  heading: List<Text> = ["case", "role", "doubts"]
  var out = new_writer(heading + stay_columns)
  for (entry, cells) in rows { out.write_row(["{case_of(cases, entry)}"] + cells) }
  out.take_text()
}

fn case_of(cases: Map<Size, Int>, reading: Size) -> Int {
  cases.get(reading) else panic("each row for review has a case")
}

fn unmatched_csv(lot: Timeline, outcome: Outcome, cases: Map<Size, Int>) -> Text {
  var out = new_writer(["id", "time", "plate", "confidence", "direction", "case"])
  for index in outcome.unmatched {
    reading = lot.readings[index]
    case = if cases.get(index) is some(number) { "{number}" } else { "" }
    out.write_row(reading_cells(reading) + ["{reading.direction.name}", case])
  }

  out.take_text()
}

// Anyone can show a gate a plate that reads as a formula, and staff open these in spreadsheets.
fn new_writer(columns: [Text]) -> csv.Writer {
  var out = csv.Writer.for_people(',', line_ending: :lf)
  out.write_row(columns)
  out
}

fn stay_cells(lot: Timeline, stay: Stay) -> List<Text> {
  [stay.plate] + pair_cells(lot, stay.pair, stay.fee, stay.minutes, stay.score)
}

fn pair_cells(lot: Timeline, pair: Pair, fee: Money, minutes: Int, score: Int) -> List<Text> {
  ["{fee}", "{minutes}", "{score}"]
    + reading_cells(lot.readings[pair.entry])
    + reading_cells(lot.readings[pair.exit])
}

fn reading_cells(reading: Reading) -> List<Text> {
  confidence = "{reading.confidence / 100}.{(reading.confidence % 100).zero_pad(2)}"
  [reading.id, reading.time_text, reading.plate, confidence]
}
