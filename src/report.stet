// Writes the outcome as the three files that the operator gets.
import graph
import ./ledger { Stay }
import ./pairing { Outcome }
import ./readings { Reading }
import ./sheets { Draft, Sheet }
import ./tariff { Money, Tariff }
import ./timeline { Pair, Timeline }

pub data Report { firm: Sheet, review: Sheet, unmatched: Sheet, summary: Text }

const stay_columns: List<Text> = ["plate", "fee", "minutes", "score"]
  + ["entry_id", "entry_time", "entry_plate", "entry_confidence"]
  + ["exit_id", "exit_time", "exit_plate", "exit_confidence"]

// The four cells that begin at `at` describe this reading.
spec fn shows_reading(row: [Text], at: Size, reading: Reading) -> Bool {
  row.get(at) == reading.id
    and row.get(at + 1) == reading.time_text
    and row.get(at + 2) == reading.plate
}

spec fn shows_pair(row: [Text], at: Size, lot: Timeline, pair: Pair) -> Bool {
  (lot.readings.get(pair.entry) is some(entry) and shows_reading(row, at, entry))
    and lot.readings.get(pair.exit) is some(exit)
    and shows_reading(row, at + 4, exit)
}

spec fn shows_stay(row: [Text], at: Size, lot: Timeline, stay: Stay) -> Bool {
  row.get(at) == stay.plate
    and row.get(at + 1) == "{stay.fee}"
    and row.get(at + 2) == "{stay.minutes}"
    and row.get(at + 3) == "{stay.score}"
    and shows_pair(row, at + 4, lot, stay.pair)
}

// Below its header, the sheet has one row for each of these stays, and no others.
pub spec fn bills_just(sheet: Sheet, lot: Timeline, stays: [Stay]) -> Bool {
  sheet.rows.size == 1 + stays.size
    and every at, stay in stays { shows_stay(sheet.rows[1 + at], 0, lot, stay) }
}

pub spec fn lists_just(sheet: Sheet, lot: Timeline, readings: [Size]) -> Bool {
  sheet.rows.size == 1 + readings.size and every at, index in readings {
    lot.readings.get(index) is some(reading) and shows_reading(sheet.rows[1 + at], 0, reading)
  }
}

pub fn of(lot: Timeline, outcome: Outcome, prices: Tariff) -> Report {
  claim bills_just(result.firm, lot, outcome.stays.filter(stay => stay.is_firm()))
  claim lists_just(result.unmatched, lot, outcome.unmatched)

  cases = case_numbers(outcome)
  firm_count = outcome.stays.count(stay => stay.is_firm())
  Report {
    firm: firm_csv(lot, outcome),
    review: review_csv(lot, outcome, cases, prices),
    unmatched: unmatched_csv(lot, outcome, cases),
    summary: [
      firm_count.with_noun("firm stay", "firm stays"),
      (outcome.stays.size - firm_count).with_noun("doubtful stay", "doubtful stays"),
      outcome.unmatched.size.with_noun("unmatched reading", "unmatched readings"),
    ].join(", "),
  }
}

// Doubtful stays and rivals that share readings have to be settled together, so they're one case.
// Returns the case of each reading that's in one. Cases are numbered from 1, in order of time.
fn case_numbers(outcome: Outcome) -> Map<Size, Int> {
  doubtful = outcome.stays.filter_map(stay => if stay.is_firm() { none } else { stay.pair })
  pairs = doubtful + outcome.rivals.map(rival => rival.pair)
  var groups = graph.UnionFind.new()
  for pair in pairs { _ = groups.union(pair.entry, pair.exit) }

  var numbers = Map<Size, Int>(), cases = Map<Size, Int>()
  for pair in pairs {
    next = numbers.size + 1
    number = numbers.get_or_insert(groups.find(pair.entry), next)
    cases[pair.entry] = number
    cases[pair.exit] = number
  }

  cases
}

fn firm_csv(lot: Timeline, outcome: Outcome) -> Sheet {
  claim bills_just(result, lot, outcome.stays.filter(stay => stay.is_firm()))

  var out = Draft.new(stay_columns)
  for done, stay in outcome.stays {
    spec billed = outcome.stays[..done].filter(other => other.is_firm())

    invariant out.rows.size == 1 + billed.size
    invariant every at, other in billed { shows_stay(out.rows[1 + at], 0, lot, other) }

    if stay.is_firm() { out.add(stay_cells(lot, stay)) }
  }

  out.finish()
}

fn review_csv(lot: Timeline, outcome: Outcome, cases: Map<Size, Int>, prices: Tariff) -> Sheet {
  var rows = List<(Size, List<Text>)>()  // Each with its entry.
  for stay in outcome.stays {
    if stay.is_firm() { continue }
    heading: List<Text> = ["proposed", stay.doubts.map(doubt => doubt.name).join(" ")]
    rows.push((stay.pair.entry, heading + stay_cells(lot, stay)))
  }

  for rival in outcome.rivals {
    minutes = tariff.started_minutes(lot.length(rival.pair))
    heading: List<Text> = ["rival", "", ""]
    cells = pair_cells(lot, rival.pair, prices.fee(minutes), minutes, rival.score)
    rows.push((rival.pair.entry, heading + cells))
  }

  rows.sort_by_int(((entry, _)) => case_of(cases, entry))
  heading: List<Text> = ["case", "role", "doubts"]
  var out = Draft.new(heading + stay_columns)
  for (entry, cells) in rows { out.add(["{case_of(cases, entry)}"] + cells) }
  out.finish()
}

fn case_of(cases: Map<Size, Int>, reading: Size) -> Int {
  cases.get(reading) else panic("each row for review has a case")
}

fn unmatched_csv(lot: Timeline, outcome: Outcome, cases: Map<Size, Int>) -> Sheet {
  claim lists_just(result, lot, outcome.unmatched)

  var out = Draft.new(["id", "time", "plate", "confidence", "direction", "case"])
  for index in outcome.unmatched {
    reading = lot.readings[index]
    case = if cases.get(index) is some(number) { "{number}" } else { "" }
    out.add(reading_cells(reading) + ["{reading.direction.name}", case])
  }

  out.finish()
}

fn stay_cells(lot: Timeline, stay: Stay) -> List<Text> {
  claim shows_stay(result, 0, lot, stay)

  [stay.plate] + pair_cells(lot, stay.pair, stay.fee, stay.minutes, stay.score)
}

fn pair_cells(lot: Timeline, pair: Pair, fee: Money, minutes: Int, score: Int) -> List<Text> {
  ["{fee}", "{minutes}", "{score}"]
    + reading_cells(lot.readings[pair.entry])
    + reading_cells(lot.readings[pair.exit])
}

fn reading_cells(reading: Reading) -> List<Text> {
  confidence = "{reading.confidence / 100}.{(reading.confidence % 100).zero_pad(2)}"
  [reading.id, reading.time_text, reading.plate, confidence]
}
