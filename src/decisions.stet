// What the reviewers decided, as their files say it.
import csv
import ./input
import ./plate_text

pub type Verdict = bill | waive
pub data Ids { entry: Text, exit: Text }
pub type WholePlate = Text where not it.is_empty() and not it.has('?')

// Plates are normalized. A waived stay's may be empty.
pub type Action =
  | bill_or_waive(verdict: Verdict, ids: Ids, plate: Text)
  | reject(ids: Ids)
  | correct(id: Text, plate: WholePlate)
  | discard(id: Text)

// The readings that it names.
pub fn Action.ids(self) -> List<Text> {
  match self {
    :bill_or_waive(_, ids, _) | :reject(ids) => [ids.entry, ids.exit]
    :correct(id, _) | :discard(id) => [id]
  }
}

pub data Decision { file: Text, line: Size, action: Action }

// A decision that can't be carried out. The message begins with its file and line.
pub data Refusal { message: Text }

pub fn Decision.refusal(self, problem: Str) -> Refusal {
  Refusal { message: "{@file}: {input.invalid(@line, problem).message}" }
}

pub fn Decision.location(self) -> Text { "line {@line} of {@file}" }

// The plates that decided stays show.
pub fn stay_plates(decisions: [Decision]) -> List<Text> {
  decisions.filter_map(one => if one.action is :bill_or_waive(_, _, plate) { plate } else { none })
}

// `file` is the name that a refusal gives for this text.
pub fn parse(file: Str, text: Str) -> List<Decision> {
  var decisions = List<Decision>()
  input.each_row(text, ["decision"], row => {
    if not row.cell("decision").is_empty() {
      decisions.push(Decision { file, line: row.line(), action: parse_action(row) })
    }
  })

  decisions
}

fn parse_action(row: input.Row) -> Action {
  match row.cell("decision").lower_ascii() {
    "bill" => :bill_or_waive(:bill, parse_ids(row), parse_whole_plate(row))
    "waive" => :bill_or_waive(:waive, parse_ids(row), parse_plate(row))
    "reject" => :reject(parse_ids(row))
    "correct" => :correct(needed_cell(row, "id"), parse_whole_plate(row))
    "discard" => :discard(needed_cell(row, "id"))
    else => fail row.invalid("decision must be bill, waive, reject, correct or discard")
  }
}

fn parse_ids(row: input.Row) -> Ids {
  Ids { entry: needed_cell(row, "entry_id"), exit: needed_cell(row, "exit_id") }
}

// The file may be one of our own reports, which put a ' before any plate or id that reads as a
// formula. A missing cell is taken as blank.
fn unmarked_cell(row: input.Row, column: Str) -> Text {
  csv.unescape_formula(row.optional_cell(column) else "")
}

fn needed_cell(row: input.Row, column: Str) -> Text {
  cell = unmarked_cell(row, column)
  if cell.is_empty() { fail row.invalid("{column} is blank or missing") }
  cell
}

fn parse_plate(row: input.Row) -> Text { plate_text.normalize(unmarked_cell(row, "plate")) }

fn parse_whole_plate(row: input.Row) -> WholePlate {
  WholePlate.of(plate_text.normalize(needed_cell(row, "plate")))
    else fail row.invalid("plate must be a whole plate, with no ?")
}
