// CSV files whose rows a proof can see.
import csv

// The header is the first row.
pub type Sheet { pub readonly text: Text, pub readonly rows: ProofOnly<List<List<Text>>> }
  claim spells(@text, @rows)

pub type Draft { writer: csv.Writer, pub readonly rows: ProofOnly<List<List<Text>>> }
  claim @writer.separator_byte() == ',' and @writer.row_ending() == :lf
  claim spells(@writer.pending_text(), @rows)

// Quotes and apostrophes aside, the text is those rows and nothing else.
spec fn spells(text: [u8], rows: [List<Text>]) -> Bool {
  csv.appends_ignoring_quotes(
    text,
    [],
    rows.flat_map(row => csv.join_cells(row, row.size, ',') + "\n"),
  )
}

// Anyone can show a gate a plate that reads as a formula, and staff open these in spreadsheets.
pub fn Draft.new(columns: List<Text>) -> Draft {
  claim result.rows == [columns]

  var draft = Draft { writer: csv.Writer.for_people(',', line_ending: :lf), rows: proof_only([]) }
  draft.add(columns)
  draft
}

pub fn Draft.add(edit self, cells: List<Text>) {
  claim @rows == old @rows + [cells]

  @writer.write_row(cells)
  @rows = proof_only(@rows + [cells])
}

pub fn Draft.finish(take self) -> Sheet {
  claim result.rows == old @rows

  var writer = take @writer
  Sheet { text: writer.take_text(), rows: @rows }
}
