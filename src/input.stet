// What the operator's CSV files have in common: headings in any case and order, and mistakes that
// are reported with their line.
import csv
import time
import ./plate_text

pub data Invalid { message: Text }

pub fn invalid(line: Int, problem: Str) -> Invalid { Invalid { message: "line {line}: {problem}" } }

// One row of a file. Its cells come trimmed, and any `plate` cell without its control characters.
pub type Row {
  reader: read csv.Reader,
  tidied_plate: Text?,  // Few plates have control characters, and the others aren't copied.
}

fn Row.new(reader: csv.Reader) -> Row {
  plate = reader.get("plate") else ""
  tidied_plate = if plate.has_controls() { plate_text.without_controls(plate) } else { none }
  Row { reader, tidied_plate }
}

pub fn Row.line(self) -> Size { @reader.line }

pub fn Row.invalid(self, problem: Str) -> Invalid { invalid(@line(), problem) }

fn Row.cell_at(self, at: Int) -> Str {
  if @tidied_plate is some(plate) and @reader.names[at] == "plate" { return plate.trim() }
  @reader.row[at].trim()
}

pub fn Row.optional_cell(self, column: Str) -> Str? {
  @cell_at(try @reader.names.find_where(name => name == column))
}

// The column has to be one of those that `each_row` was given.
pub fn Row.cell(self, column: Str) -> Str {
  @optional_cell(column) else panic("each_row checked that the column is there")
}

fn Row.is_blank(self) -> Bool {
  for at in 0..@reader.row.size {
    if not @cell_at(at).is_blank() { return false }
  }

  true
}

// A time needs its offset, since a local time is ambiguous on the night that the clocks go back.
pub fn Row.time(self, column: Str) -> Moment {
  time.parse(@cell(column))
    else fail @invalid("{column} must be a time with an offset, such as 2027-01-04T07:30:00+01:00")
}

// Calls `handle` for each row that isn't blank. The file may have other columns than `columns`.
pub fn each_row(text: Str, columns: [Str], handle: fn(Row) fails Invalid) {
  {
    var reader = csv.named_reader(text, ',')
    reader.rename_columns(name => name.trim().lower_ascii())
    for column in columns {
      if not reader.names.any(name => name == column) {
        fail invalid(1, "there's no column called {column}")
      }
    }

    while reader.next() {
      row = Row.new(reader)
      if not row.is_blank() { handle(row) }
    }
  } catch csv.ParseError(e) {
    fail invalid(e.line, "{e.kind.message()}")
  }
}
