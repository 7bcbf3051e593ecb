// The line and the first cell of each row that's handled.
fn rows_in(text: Str) -> List<Text> {
  var rows = List<Text>()
  each_row(text, ["first"], row => rows.push("{row.line()} {row.cell("first")}"))
  rows
}

test "a row is skipped if it has only white space, and control characters in its plate" {
  plate = each("", "\u{0}\u{0}", " \u{9f}\u{a0}")
  expect rows_in("first,Plate\n \u{a0},{plate}\na,{plate}\n") == ["3 a"]
}

test "a control character in any other cell is kept, so its row isn't blank" {
  expect rows_in("first,plate,other\n\u{0},,\n,,\u{0}\n") == ["2 \u{0}", "3 "]
}
