import ./sheets { Draft }

const header = "decision,entry_id,exit_id,id,plate\n"

fn actions_in(text: Str) -> List<Action> { parse("a.csv", text).map(decision => decision.action) }

fn problem_with(text: Str) -> Text {
  _ = parse("a.csv", text) catch e { return e.message }
  "none"
}

test "each decision takes the cells that it needs, in any case, and ignores the others" {
  rows = """
    BILL,a,b,x,ab12-cde
     Waive ,a,b,x,ab1? cde
    waive,a,b,,
    reject,a,b,x,???
    correct,x,y,a,kl50 mnp
    discard,x,y, a ,???
    """
  ids = Ids { entry: "a", exit: "b" }
  expect actions_in(header + rows) == [
    :bill_or_waive(:bill, ids, "AB12CDE"),
    :bill_or_waive(:waive, ids, "AB1?CDE"),
    :bill_or_waive(:waive, ids, ""),
    :reject(ids),
    :correct("a", "KL50MNP"),
    :discard("a"),
  ]
}

test "a file needs only the columns that its rows do, and a row without a decision is skipped" {
  expect parse("a.csv", "id,Decision\na,\nb, \nc,discard\n")
    == [Decision { file: "a.csv", line: 4, action: :discard("c") }]
  expect actions_in("decision,entry_id,exit_id\nwaive,a,b\n")
    == [:bill_or_waive(:waive, Ids { entry: "a", exit: "b" }, "")]
  expect actions_in("decision\n").is_empty()
}

test "a mistake is reported with its line" {
  expect problem_with("id,plate\n") == "line 1: there's no column called decision"
  expect problem_with(header + "accept,a,b,c,AB12")
    == "line 2: decision must be bill, waive, reject, correct or discard"
  expect problem_with("decision,id\ncorrect,a") == "line 2: plate is blank or missing"
}

test "a cell that's needed can't be blank" {
  (row, column) = each(
    ("{each("bill", "waive", "reject")},,b,c,AB12", "entry_id"),
    ("{each("bill", "waive", "reject")},a, ,c,AB12", "exit_id"),
    ("{each("correct", "discard")},a,b,,AB12", "id"),
    ("{each("bill", "correct")},a,b,c,", "plate"),
  )
  expect problem_with(header + row) == "line 2: {column} is blank or missing"
}

test "only a whole plate can be billed, or be a correction" {
  expect problem_with(header + "{each("bill", "correct")},a,b,c,{each("- .", "AB1?CDE")}")
    == "line 2: plate must be a whole plate, with no ?"
}

test "control characters can't hide that a plate is blank, or that it's marked as no formula" {
  expect problem_with(header + "{each("bill", "correct")},a,b,c,\u{0} \u{9f}")
    == "line 2: plate is blank or missing"
  expect actions_in(header + "correct,,,a,{each("\u{0}'=A1", "'\u{0}=A1")}")
    == [:correct("a", "=A1")]
}

test "an id and a plate are read back as a report wrote them" {
  id: Text = each("=1", "'=1", "-a", "-1", "@a", "a,+b", "'007", "'a", "\"a\"")
  var report = Draft.new(["id", "plate", "decision"])
  report.add([id, "=SUM(A1)", "correct"])
  expect actions_in(report.finish().text) == [:correct(id, "=SUM(A1)")]
}
