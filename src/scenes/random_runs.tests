// The rules that the command keeps on random lots, with random decisions and repeats.
import random
import server/scenarios { read_file, run_command, write_file }
import /src/main { inputs, with_tool }
import /src/plain_model
import /src/random_lots {
  amend_at_random, random_lines, random_lines_with_repeats, random_ruling_lines, random_window,
}
import /src/samples
import ./helpers { columns_of, decided_fees, repeats_listed, verdicts }

fn expect_each_reading_once(lines: [Text], repeats: List<Text> = []) {
  pair = ["entry_id", "exit_id"]
  doubtful = columns_of("week/review.csv", ["role", "entry_id", "exit_id"])
    .filter_map(row => "{try row.strip_prefix("proposed ")}")
  listed = columns_of("week/firm.csv", pair)
    + columns_of("week/decided.csv", pair)
    + doubtful
    + columns_of("week/unmatched.csv", ["id"])
    + columns_of("week/discarded.csv", ["id"])
    + repeats
  expect listed.join(" ").words().list().sorted() == lines.map(line => line.cut(' ').0).sorted()
}

fn expect_no_plate_billed_twice() {
  bills = columns_of("week/firm.csv", ["plate", "entry_time", "exit_time"])
    + columns_of("week/decided.csv", ["decision", "plate", "entry_time", "exit_time"])
      .filter_map(row => "{try row.strip_prefix("bill ")}")
  in_order = bills.map(bill => bill.words().list()).sorted()
  for at in 1..in_order.size {
    expect in_order[at - 1][0] != in_order[at][0] or in_order[at - 1][2] <= in_order[at][1]
  }
}

fn expect_carried_out(rows: [Text]) {
  expect columns_of("week/decided.csv", ["decision", "entry_id", "exit_id", "plate"]).sorted()
    == rows.filter(row => not row.starts_with("reject")).sorted()
  expect columns_of("week/decided.csv", ["entry_time"]).is_sorted()
  for name in ["firm", "review"] {
    for pair in columns_of("week/{name}.csv", ["entry_id", "exit_id"]) {
      expect not rows.any(row => row.starts_with("reject {pair} "))
    }
  }
}

// All that a run says of its stays, rivals and unmatched readings, except what depends on whose
// plates they are.
fn pairing_in(folder: Str) -> List<Text> {
  var cells: List<Str> = ["fee", "minutes", "score", "entry_id", "entry_time", "entry_plate"]
  cells += ["entry_confidence", "exit_id", "exit_time", "exit_plate", "exit_confidence"]
  heading: List<Str> = ["role", "doubts"]
  rows = columns_of("{folder}/firm.csv", cells).map(row => "proposed {row}")
    + columns_of("{folder}/review.csv", heading + cells)
    + columns_of("{folder}/unmatched.csv", ["id", "time", "plate", "confidence", "direction"])
  rows
    .map(row => row.words().filter(word => word != "unsure_plate" and word != "parked_twice"))
    .map(words => words.join(" "))
    .sorted()
}

// Compares the run in week/, which printed `summary`, with runs on files that were changed by hand.
// `left` are those of `lines` that it should have paired, with the corrections in `changes`.
fn expect_as_by_hand(summary: Str, lines: [Text], left: [Text], changes: [Text], ruled: [Text]) {
  ids = left.map(line => line.cut(' ').0)

  // To discard a reading or set it aside is the same as to delete its row.
  rows = changes.filter(row => ids.any(id => row.starts_with("correct {id} "))) + ruled
  as_read = lines.filter(line => ids.has(line.cut(' ').0))
  write_file("readings.csv", samples.readings_csv(as_read.join("\n")))
  write_file("a.csv", samples.decisions_csv(rows.join("\n")))
  deleted = run_command("{inputs} --decisions a.csv --out deleted")
  expect deleted.exit_code == 0 and deleted.stdout.lines()[0] == summary.lines()[0]
  for name in ["firm", "review", "unmatched", "decided"] {
    expect read_file("week/{name}.csv") == read_file("deleted/{name}.csv")
  }

  // A corrected reading is paired and scored as if its row had been edited.
  write_file("readings.csv", samples.readings_csv(left.join("\n")))
  write_file("a.csv", samples.decisions_csv(ruled.join("\n")))
  expect run_command("{inputs} --decisions a.csv --out edited").exit_code == 0
  expect pairing_in("week") == pairing_in("edited")
  expect read_file("week/decided.csv") == read_file("edited/decided.csv")
}

test "random decisions are carried out and keep the rules, in any order and any files" (seed: u32)
    with scenarios {
  var rng = random.new(seed)
  lines = random_lines(edit rng)
  var amended = copy lines
  changes = amend_at_random(edit amended, edit rng)
  ruled = random_ruling_lines(amended, edit rng)
  var rows = changes + ruled
  rng.shuffle(edit rows)
  split = rng.below(rows.size + 1)
  with_tool(() => {
    write_file("readings.csv", samples.readings_csv(lines.join("\n")))
    write_file("a.csv", samples.decisions_csv(rows[..split].join("\n")))
    write_file("b.csv", samples.decisions_csv(rows[split..].join("\n")))
    result = run_command("{inputs} --decisions a.csv --decisions b.csv --out week")
    expect result.exit_code == 0
    expect_each_reading_once(lines)
    expect_no_plate_billed_twice()
    expect_carried_out(ruled)
    expect_as_by_hand(result.stdout, lines, amended, changes, ruled)
  })
}

// The four readings are all of one visit, so a bill is right only if there's no other stay.
test "whatever reviewers decide of a visit that's read twice, no second stay is billed" (seed: u32)
    with scenarios {
  var rng = random.new(seed), lines = List<Text>(), rows = List<Text>()
  seen = ["AB12CDE", ["AB12CDE", "A812CDE", "AB12CD", "AB1?CDE"][rng.below(4)]]
  given = ["AB12CDE", "AB72CDF", "XY99XYX"][rng.below(3)]
  for (direction, minute) in [("entry", "07:00"), ("exit", "17:00")] {
    for at, plate in seen {
      time = "{minute}:{rng.below(60).zero_pad(2)}"
      lines.push("{direction}{at} 1 {time} {direction} {plate} 0.{50 + rng.below(50)}")
      if rng.chance(0.4) { rows.push("correct {direction}{at} {given}") }
    }
  }

  pair = "entry{rng.below(2)} exit{rng.below(2)}"
  if rng.chance(0.5) {
    rows.push(["waive {pair}", "bill {pair} {given}"][rng.below(2)])
  }

  window = ["", "--repeat-window 30s"][rng.below(2)]
  with_tool(() => {
    write_file("decisions.csv", samples.decisions_csv(rows.join("\n")))
    stays = verdicts(lines.join("\n"), "--decisions decisions.csv {window}")[1..]
        .filter(row => not row.starts_with("rival"))
      + decided_fees()
    expect stays.size == 1 or not stays.any(row => row.starts_with("firm"))
  })
}

test "with random repeats and decisions, all goes as if each car was read once" (seed: u32)
    with scenarios {
  var rng = random.new(seed)
  lines = random_lines_with_repeats(edit rng)
  window = random_window(edit rng)
  var amended = copy lines
  changes = amend_at_random(edit amended, edit rng)
  ruled = random_ruling_lines(amended, edit rng)
  with_tool(() => {
    write_file("readings.csv", samples.readings_csv(lines.join("\n")))
    write_file("a.csv", samples.decisions_csv((changes + ruled).join("\n")))
    result = run_command("{inputs} --decisions a.csv --repeat-window {window} --out week")
    repeats = columns_of("week/repeats.csv", ["id"])
    expect result.stdout.ends_with(" discarded\nRepeats: {repeats.size} set aside\n")
    expect repeats_listed().sorted() == plain_model.plain_repeats(amended, window, ruled)
    expect columns_of("week/repeats.csv", ["time"]).is_sorted()
    expect_each_reading_once(lines, repeats)
    expect_no_plate_billed_twice()
    expect_carried_out(ruled)

    // To set a repeat aside is the same as to delete its row, and any rejection that names it.
    read_once = amended.filter(line => not repeats.any(id => line.starts_with("{id} ")))
    still_ruled = ruled.filter(row => not repeats.any(id => row.contains(" {id} ")))
    expect_as_by_hand(result.stdout, lines, read_once, changes, still_ruled)
  })
}

test "with repeats, the order of the rows doesn't affect the bills, even without ids" (seed: u32)
    with scenarios {
  var rng = random.new(seed)
  lines = random_lines_with_repeats(edit rng)
  var shuffled = copy lines
  rng.shuffle(edit shuffled)
  options = "{inputs} --repeat-window {random_window(edit rng)}"
  with_tool(() => {
    for (name, rows) in [("a", lines), ("b", shuffled)] {
      text = samples.readings_csv(rows.join("\n"))
      write_file("readings.csv", text)
      expect run_command("{options} --out {name}").exit_code == 0
      write_file("readings.csv", text.replace("id,time", "ignored,time"))
      expect run_command("{options} --out {name}_by_line").exit_code == 0
    }

    for name in ["firm", "review", "unmatched", "repeats"] {
      expect read_file("a/{name}.csv") == read_file("b/{name}.csv")
    }

    bill = ["plate", "fee", "entry_time", "exit_time"]
    expect columns_of("a_by_line/firm.csv", bill) == columns_of("a/firm.csv", bill)
    expect columns_of("b_by_line/firm.csv", bill) == columns_of("a/firm.csv", bill)
  })
}
