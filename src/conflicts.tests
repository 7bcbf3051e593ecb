import ./samples

const day = """
  a 1 08:00 entry AB12CDE 1
  b 1 12:00 exit  XY99XYX 1
  c 1 12:00 entry -       0
  d 1 17:00 exit  AB12CDE 1
  """

fn problem_with(lines: [Text]) -> Text {
  decisions = samples.decisions_of(lines.join("\n"))
  all = samples.readings_of(day)
  check(decisions, all) catch e { return e.message.trim_prefix("decisions.csv: ") }
  "none"
}

test "each id has to be a reading's" {
  line: Text = each("bill x b AB12", "waive a x", "reject x b", "correct x AB12", "discard x")
  expect problem_with([line]) == "line 2: no reading has the id x"
  expect problem_with(["discard A"]) == "line 2: no reading has the id A"
}

test "a pair is any entry and later exit" {
  word = each("bill", "waive", "reject")
  expect problem_with(["{word} {each("a b", "a d", "c d")} AB12"]) == "none"
  expect problem_with(["{word} b d AB12"]) == "line 2: b isn't an entry"
  expect problem_with(["{word} a c AB12"]) == "line 2: c isn't an exit that's later than a"
  expect problem_with(["{word} a a AB12"]) == "line 2: a isn't an exit that's later than a"
  expect problem_with(["{word} c b AB12"]) == "line 2: b isn't an exit that's later than c"
}

test "a reading is billed, waived or discarded only once" {
  first: Text = each("bill a d AB12", "waive a d")
  (second, id) =
    each(("bill a b XY99", "a"), ("waive c d", "d"), ("discard a", "a"), ("discard d", "d"))
  lines: List<Text> = [first, second]
  expect problem_with(each(lines, lines.reversed()))
    == "line 3: {id} was already billed, waived or discarded on line 2 of decisions.csv"
  expect problem_with(["discard a", "discard b", "discard a"]).starts_with("line 4: a was already")
}

test "a reading is corrected only once" {
  expect problem_with(["correct a AB12", "correct a {each("AB12", "XY99")}"])
    == "line 3: a was already corrected on line 2 of decisions.csv"
}

test "a pair is in only one row" {
  words = ["bill", "waive", "reject"]
  expect problem_with(["{each(words)} a b AB12", "{each(words)} a b AB12"])
    == "line 3: this pair was already decided on line 2 of decisions.csv"
}

test "a reading may be corrected, and rejected with others, wherever it goes" {
  fate: Text = each("bill a b AB12", "waive a b", "reject a b", "discard a")
  expect problem_with([fate, "correct a XY99", "reject a d"]) == "none"
}
