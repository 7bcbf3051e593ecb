// Writes the outcome as the three files that the operator gets, any decisions as two more, and any
// repeats as another.
import graph
import ./candidates { Candidate }
import ./decisions { Decision }
import ./ledger { Stay }
import ./pairing { Outcome }
import ./passages { Repeat }
import ./readings { Reading }
import ./rulings { DecidedStay }
import ./sheets { Draft, Sheet }
import ./tariff { Money, Tariff }
import ./timeline { Pair, Timeline }

pub data Report {
  firm: Sheet,
  review: Sheet,
  unmatched: Sheet,
  summary: Text,
  cases: ProofOnly<Map<Size, Int>>,  // By reading.
}

pub data DecisionReport { decided_stays: Sheet, discarded: Sheet, summary: Text }
pub data RepeatReport { repeats: Sheet, summary: Text }

const pair_columns: List<Text> = ["entry_id", "entry_time", "entry_plate", "entry_confidence"]
  + ["exit_id", "exit_time", "exit_plate", "exit_confidence"]

const stay_columns: List<Text> = ["plate", "fee", "minutes", "score"] + pair_columns
const reading_columns: List<Text> = ["id", "time", "plate", "confidence", "direction"]

// The cells that begin at `at` name this reading. Its confidence, which comes next, is only tested.
spec fn shows_reading(row: [Text], at: Size, reading: Reading) -> Bool {
  row.get(at) == reading.id
    and row.get(at + 1) == reading.time_text
    and row.get(at + 2) == reading.plate
}

spec fn shows_pair(row: [Text], at: Size, lot: Timeline, pair: Pair) -> Bool {
  (lot.readings.get(pair.entry) is some(entry) and shows_reading(row, at, entry))
    and lot.readings.get(pair.exit) is some(exit)
    and shows_reading(row, at + 4, exit)
}

spec fn shows_stay(row: [Text], at: Size, lot: Timeline, stay: Stay) -> Bool {
  row.get(at) == stay.plate
    and row.get(at + 1) == "{stay.fee}"
    and row.get(at + 2) == "{stay.minutes}"
    and row.get(at + 3) == "{stay.score}"
    and shows_pair(row, at + 4, lot, stay.pair)
}

// Below its header, the sheet has one row for each of these stays, and no others.
spec fn bills_just(sheet: Sheet, lot: Timeline, stays: [Stay]) -> Bool {
  sheet.rows.size == 1 + stays.size
    and every at, stay in stays { shows_stay(sheet.rows[1 + at], 0, lot, stay) }
}

spec fn lists_just(sheet: Sheet, lot: Timeline, readings: [Size]) -> Bool {
  sheet.rows.size == 1 + readings.size and every at, index in readings {
    lot.readings.get(index) is some(reading) and shows_reading(sheet.rows[1 + at], 0, reading)
  }
}

// The row names the case of both readings, so rows that share a reading are in one case.
spec fn shows_case(row: [Text], pair: Pair, cases: Map<Size, Int>) -> Bool {
  cases.get(pair.entry) is some(case) and cases.get(pair.exit) == case and row.get(0) == "{case}"
}

spec fn shows_doubtful(row: [Text], lot: Timeline, stay: Stay, cases: Map<Size, Int>) -> Bool {
  shows_case(row, stay.pair, cases) and row.get(1) == "proposed" and shows_stay(row, 3, lot, stay)
}

spec fn shows_rival(row: [Text], lot: Timeline, rival: Candidate, cases: Map<Size, Int>) -> Bool {
  shows_case(row, rival.pair, cases)
    and row.get(1) == "rival"
    and row.get(6) == "{rival.score}"
    and shows_pair(row, 7, lot, rival.pair)
}

// The sheet has a row for each doubtful stay and each rival, and only as many rows as those.
spec fn reviews_just(sheet: Sheet, lot: Timeline, outcome: Outcome, cases: Map<Size, Int>) -> Bool {
  sheet.rows.size == 1 + outcome.stays.count(stay => not stay.is_firm()) + outcome.rivals.size
    and (every stay in outcome.stays {
      stay.is_firm() or any row in sheet.rows[1..] { shows_doubtful(row, lot, stay, cases) }
    })
    and every rival in outcome.rivals {
      any row in sheet.rows[1..] { shows_rival(row, lot, rival, cases) }
    }
}

pub spec fn Report.is_true_to(self, lot: Timeline, outcome: Outcome) -> Bool {
  bills_just(@firm, lot, outcome.stays.filter(stay => stay.is_firm()))
    and reviews_just(@review, lot, outcome, @cases)
    and lists_just(@unmatched, lot, outcome.unmatched)
}

pub fn of(lot: Timeline, outcome: Outcome, prices: Tariff) -> Report {
  claim result.is_true_to(lot, outcome)

  cases = case_numbers(outcome)
  firm_count = outcome.stays.count(stay => stay.is_firm())
  Report {
    firm: firm_csv(lot, outcome),
    review: review_csv(lot, outcome, cases, prices),
    unmatched: unmatched_csv(lot, outcome, cases),
    summary: [
      firm_count.with_noun("firm stay", "firm stays"),
      (outcome.stays.size - firm_count).with_noun("doubtful stay", "doubtful stays"),
      outcome.unmatched.size.with_noun("unmatched reading", "unmatched readings"),
    ].join(", "),
    cases: proof_only(cases),
  }
}

// Doubtful stays and rivals that share readings have to be reviewed together, so they're one case.
// Returns the case of each reading that's in one. Cases are numbered from 1, in order of time.
fn case_numbers(outcome: Outcome) -> Map<Size, Int> {
  claim has_every_case(result, outcome)

  doubtful = outcome.stays.filter_map(stay => if stay.is_firm() { none } else { stay.pair })
  pairs = doubtful + outcome.rivals.map(rival => rival.pair)
  var groups = graph.UnionFind.new()
  for done, pair in pairs {
    invariant every joined in pairs[..done] {
      groups.smallest_in_set(joined.entry) == groups.smallest_in_set(joined.exit)
    }

    _ = groups.union(pair.entry, pair.exit)
  }

  spec grouped = groups
  var numbers = Map<Size, Int>(), cases = Map<Size, Int>()
  for done, pair in pairs {
    invariant every reading: Size {
      groups.smallest_in_set(reading) == grouped.smallest_in_set(reading)
    }

    invariant every reading, case in cases { numbers.get(grouped.smallest_in_set(reading)) == case }
    invariant every numbered in pairs[..done] {
      cases.has(numbered.entry) and cases.has(numbered.exit)
    }

    next = numbers.size + 1
    number = numbers.get_or_insert(groups.find(pair.entry), next)
    cases[pair.entry] = number
    cases[pair.exit] = number
  }

  cases
}

spec fn is_in_one_case(pair: Pair, cases: Map<Size, Int>) -> Bool {
  cases.has(pair.entry) and cases.get(pair.entry) == cases.get(pair.exit)
}

spec fn has_every_case(cases: Map<Size, Int>, outcome: Outcome) -> Bool {
  (every stay in outcome.stays { stay.is_firm() or is_in_one_case(stay.pair, cases) })
    and every rival in outcome.rivals { is_in_one_case(rival.pair, cases) }
}

fn firm_csv(lot: Timeline, outcome: Outcome) -> Sheet {
  claim bills_just(result, lot, outcome.stays.filter(stay => stay.is_firm()))

  var out = Draft.new(stay_columns)
  for done, stay in outcome.stays {
    spec billed = outcome.stays[..done].filter(other => other.is_firm())

    invariant out.rows.size == 1 + billed.size
    invariant every at, other in billed { shows_stay(out.rows[1 + at], 0, lot, other) }

    if stay.is_firm() { out.add(stay_cells(lot, stay)) }
  }

  out.finish()
}

data ReviewRow { case: Int, cells: List<Text> }

fn review_csv(lot: Timeline, outcome: Outcome, cases: Map<Size, Int>, prices: Tariff) -> Sheet {
  proved require has_every_case(cases, outcome)
  claim reviews_just(result, lot, outcome, cases)

  doubtful = outcome.stays.filter(stay => not stay.is_firm())
  var rows = doubtful.map(stay => doubtful_row(lot, stay, cases))
    + outcome.rivals.map(rival => rival_row(lot, rival, cases, prices))
  prove every stay in doubtful {
    any row in rows { shows_doubtful(row.cells, lot, stay, cases) }
  }

  prove every rival in outcome.rivals {
    any row in rows { shows_rival(row.cells, lot, rival, cases) }
  }

  rows.sort_by_int(row => row.case)

  heading: List<Text> = ["case", "role", "doubts"]
  var out = Draft.new(heading + stay_columns)
  for done, row in rows {
    invariant out.rows.size == 1 + done
    invariant every at in 0..done { out.rows[1 + at] == rows[at].cells }

    out.add(row.cells)
  }

  prove every row in rows { out.rows[1..].has(row.cells) }
  out.finish()
}

fn doubtful_row(lot: Timeline, stay: Stay, cases: Map<Size, Int>) -> ReviewRow {
  claim if is_in_one_case(stay.pair, cases) { shows_doubtful(result.cells, lot, stay, cases) }

  case = case_of(cases, stay.pair.entry)
  heading: List<Text> = ["{case}", "proposed", stay.doubts.map(doubt => doubt.name).join(" ")]
  ReviewRow { case, cells: heading + stay_cells(lot, stay) }
}

fn rival_row(lot: Timeline, rival: Candidate, cases: Map<Size, Int>, prices: Tariff) -> ReviewRow {
  claim if is_in_one_case(rival.pair, cases) { shows_rival(result.cells, lot, rival, cases) }

  case = case_of(cases, rival.pair.entry)
  minutes = tariff.started_minutes(lot.length(rival.pair))
  heading: List<Text> = ["{case}", "rival", "", ""]
  cells = pair_cells(lot, rival.pair, prices.fee(minutes), minutes, rival.score)
  ReviewRow { case, cells: heading + cells }
}

fn case_of(cases: Map<Size, Int>, reading: Size) -> Int {
  cases.get(reading) else panic("each row for review has a case")
}

fn unmatched_csv(lot: Timeline, outcome: Outcome, cases: Map<Size, Int>) -> Sheet {
  claim lists_just(result, lot, outcome.unmatched)

  var out = Draft.new(reading_columns + ["case"])
  for index in outcome.unmatched {
    reading = lot.readings[index]
    case = if cases.get(index) is some(number) { "{number}" } else { "" }
    out.add(reading_cells(reading) + ["{reading.direction.name}", case])
  }

  out.finish()
}

spec fn shows_decided(row: [Text], lot: Timeline, stay: DecidedStay) -> Bool {
  row.get(0) == "{stay.verdict.name}"
    and row.get(1) == stay.plate
    and row.get(2) == "{stay.fee}"
    and row.get(3) == "{stay.minutes}"
    and shows_pair(row, 4, lot, stay.pair)
}

spec fn decides_just(sheet: Sheet, lot: Timeline, stays: [DecidedStay]) -> Bool {
  sheet.rows.size == 1 + stays.size
    and every at, stay in stays { shows_decided(sheet.rows[1 + at], lot, stay) }
}

spec fn discards_just(sheet: Sheet, discarded: [Reading]) -> Bool {
  sheet.rows.size == 1 + discarded.size
    and every at, reading in discarded { shows_reading(sheet.rows[1 + at], 0, reading) }
}

pub spec fn DecisionReport.is_true_to(
  self,
  lot: Timeline,
  stays: [DecidedStay],
  discarded: [Reading],
) -> Bool {
  decides_just(@decided_stays, lot, stays) and discards_just(@discarded, discarded)
}

pub fn of_decisions(
  decisions: [Decision],
  lot: Timeline,
  stays: [DecidedStay],
  discarded: [Reading],
) -> DecisionReport {
  claim result.is_true_to(lot, stays, discarded)

  counts = [
    "{stays.count(stay => stay.verdict == :bill)} billed",
    "{stays.count(stay => stay.verdict == :waive)} waived",
    "{decisions.count(decision => decision.action is :reject(_))} rejected",
    "{decisions.count(decision => decision.action is :correct(_, _))} corrected",
    "{discarded.size} discarded",
  ]
  DecisionReport {
    decided_stays: decided_csv(lot, stays),
    discarded: discarded_csv(discarded),
    summary: "Decisions: {counts.join(", ")}",
  }
}

fn decided_csv(lot: Timeline, stays: [DecidedStay]) -> Sheet {
  claim decides_just(result, lot, stays)

  var out = Draft.new(["decision", "plate", "fee", "minutes"] + pair_columns)
  for stay in stays { out.add(decided_cells(lot, stay)) }
  out.finish()
}

fn decided_cells(lot: Timeline, stay: DecidedStay) -> List<Text> {
  claim shows_decided(result, lot, stay)

  ["{stay.verdict.name}", stay.plate, "{stay.fee}", "{stay.minutes}"]
    + reading_cells(lot.readings[stay.pair.entry])
    + reading_cells(lot.readings[stay.pair.exit])
}

fn discarded_csv(discarded: [Reading]) -> Sheet {
  claim discards_just(result, discarded)

  var out = Draft.new(reading_columns)
  for reading in discarded {
    out.add(reading_cells(reading) + ["{reading.direction.name}"])
  }

  out.finish()
}

pub spec fn RepeatReport.is_true_to(self, repeats: [Repeat]) -> Bool {
  @repeats.rows.size == 1 + repeats.size and every at, repeat in repeats {
    shows_reading(@repeats.rows[1 + at], 0, repeat.reading)
      and @repeats.rows[1 + at].get(5) == repeat.kept_id
  }
}

pub fn of_repeats(repeats: [Repeat]) -> RepeatReport {
  claim result.is_true_to(repeats)

  var out = Draft.new(reading_columns + ["kept_id"])
  for Repeat { reading, kept_id } in repeats {
    out.add(reading_cells(reading) + ["{reading.direction.name}", kept_id])
  }

  RepeatReport { repeats: out.finish(), summary: "Repeats: {repeats.size} set aside" }
}

fn stay_cells(lot: Timeline, stay: Stay) -> List<Text> {
  claim shows_stay(result, 0, lot, stay)

  [stay.plate] + pair_cells(lot, stay.pair, stay.fee, stay.minutes, stay.score)
}

fn pair_cells(lot: Timeline, pair: Pair, fee: Money, minutes: Int, score: Int) -> List<Text> {
  ["{fee}", "{minutes}", "{score}"]
    + reading_cells(lot.readings[pair.entry])
    + reading_cells(lot.readings[pair.exit])
}

fn reading_cells(reading: Reading) -> List<Text> {
  confidence = "{reading.confidence / 100}.{(reading.confidence % 100).zero_pad(2)}"
  [reading.id, reading.time_text, reading.plate, confidence]
}
