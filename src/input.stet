// What the operator's CSV files have in common: headings in any case and order, and mistakes that
// are reported with their line.
import csv
import time

pub data Invalid { message: Text }

pub fn invalid(line: Int, problem: Str) -> Invalid { Invalid { message: "line {line}: {problem}" } }

pub fn is_control(character: Char) -> Bool { character is '\u{0}'..='\u{1f}' | '\u{7f}'..='\u{9f}' }

// One row of a file.
pub type Row { reader: read csv.Reader }

pub fn Row.line(self) -> Size { @reader.line }

pub fn Row.invalid(self, problem: Str) -> Invalid { invalid(@line(), problem) }

pub fn Row.optional_cell(self, column: Str) -> Str? { (try @reader.get(column)).trim() }

// The column has to be one of those that `each_row` was given.
pub fn Row.cell(self, column: Str) -> Str {
  @optional_cell(column) else panic("each_row checked that the column is there")
}

// The `plate` cell, if there is one, as it would be without the control characters that a camera
// may pad it with. They mustn't hide that it's blank, or what it begins with.
pub fn Row.plate(self) -> Text {
  var plate = ""
  for character in (@optional_cell("plate") else "").chars {
    if not is_control(character) { plate.push_char(character) }
  }

  plate.trim()
}

fn Row.is_blank(self) -> Bool {
  for at, cell in @reader.row {
    is_empty = if @reader.names[at] == "plate" { @plate().is_blank() } else { cell.is_blank() }
    if not is_empty { return false }
  }

  true
}

// A time needs its offset, since a local time is ambiguous on the night that the clocks go back.
pub fn Row.time(self, column: Str) -> Moment {
  time.parse(@cell(column))
    else fail @invalid("{column} must be a time with an offset, such as 2027-01-04T07:30:00+01:00")
}

// Calls `handle` for each row that isn't blank. The file may have other columns than `columns`.
pub fn each_row(text: Str, columns: [Str], handle: fn(Row) fails Invalid) {
  {
    var reader = csv.named_reader(text, ',')
    reader.rename_columns(name => name.trim().lower_ascii())
    for column in columns {
      if not reader.names.any(name => name == column) {
        fail invalid(1, "there's no column called {column}")
      }
    }

    while reader.next() {
      row = Row { reader }
      if not row.is_blank() { handle(row) }
    }
  } catch csv.ParseError(e) {
    fail invalid(e.line, "{e.kind.message()}")
  }
}
