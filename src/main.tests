// These tests run the real main on a simulated machine.
import random
import server/scenarios {
  CommandResult, check_all_or_nothing, check_concurrent, read_file, run_command, write_file,
}
import ./plain_model
import ./random_lots {
  amend_at_random, random_lines, random_lines_with_repeats, random_ruling_lines, random_window,
}
import ./samples
import ./scenes/helpers {
  columns_of, decided_fees, expect_refusal, pair_header, repeats_listed, verdicts,
}

const period = """
  a 1 07:30 entry AB12CDE 0.97
  b 1 17:30 exit  A812CDE 0.6
  c 2 07:30 entry AB1ZCDE 0.55
  d 2 17:30 exit  AB12CDE 0.96
  e 2 18:00 exit  XY99XYX 0.9
  """

pub const inputs = "readings.csv --confusions confusions.csv --tariff tariff.csv"

pub fn with_tool(scene: fn()) {
  readings_csv = samples.readings_csv(period)
  scenarios.run(
    main,
    autostart: false,
    files: [
      ("readings.csv", readings_csv),
      ("confusions.csv", "first,second\n8,B\n2,Z\n5,S\n"),
      ("tariff.csv", samples.tariff_csv),
      ("outages.csv", "start,end\n2027-02-02T12:00:00Z,2027-02-02T12:30:00Z\n"),
      ("decisions.csv", "decision,entry_id,exit_id,id,plate\nbill,a,b,,AB12CDE\ndiscard,,,e,\n"),
    ],
    scene,
  )
}

test "a run writes the three files" with scenarios {
  with_tool(() => {
    expect run_command("{inputs} --outages outages.csv --out week")
      == CommandResult { stdout: "1 firm stay, 1 doubtful stay, 1 unmatched reading\n" }
    expect read_file("week/firm.csv")
      == "plate,fee,minutes,score,{pair_header}\n"
        + "AB12CDE,4.50,600,47,"
        + "a,2027-02-01T07:30:00Z,AB12CDE,0.97,b,2027-02-01T17:30:00Z,A812CDE,0.60\n"
    expect read_file("week/review.csv")
      == "case,role,doubts,plate,fee,minutes,score,{pair_header}\n"
        + "1,proposed,outage,AB12CDE,4.50,600,47,"
        + "c,2027-02-02T07:30:00Z,AB1ZCDE,0.55,d,2027-02-02T17:30:00Z,AB12CDE,0.96\n"
    expect read_file("week/unmatched.csv")
      == "id,time,plate,confidence,direction,case\ne,2027-02-02T18:00:00Z,XY99XYX,0.90,exit,\n"
    expect read_file("week/decided.csv") is none and read_file("week/discarded.csv") is none
  })
}

fn expect_each_reading_once(lines: [Text], repeats: List<Text> = []) {
  pair = ["entry_id", "exit_id"]
  doubtful = columns_of("week/review.csv", ["role", "entry_id", "exit_id"])
    .filter_map(row => "{try row.strip_prefix("proposed ")}")
  listed = columns_of("week/firm.csv", pair)
    + columns_of("week/decided.csv", pair)
    + doubtful
    + columns_of("week/unmatched.csv", ["id"])
    + columns_of("week/discarded.csv", ["id"])
    + repeats
  expect listed.join(" ").words().list().sorted() == lines.map(line => line.cut(' ').0).sorted()
}

fn expect_no_plate_billed_twice() {
  bills = columns_of("week/firm.csv", ["plate", "entry_time", "exit_time"])
    + columns_of("week/decided.csv", ["decision", "plate", "entry_time", "exit_time"])
      .filter_map(row => "{try row.strip_prefix("bill ")}")
  in_order = bills.map(bill => bill.words().list()).sorted()
  for at in 1..in_order.size {
    expect in_order[at - 1][0] != in_order[at][0] or in_order[at - 1][2] <= in_order[at][1]
  }
}

fn expect_carried_out(rows: [Text]) {
  expect columns_of("week/decided.csv", ["decision", "entry_id", "exit_id", "plate"]).sorted()
    == rows.filter(row => not row.starts_with("reject")).sorted()
  expect columns_of("week/decided.csv", ["entry_time"]).is_sorted()
  for name in ["firm", "review"] {
    for pair in columns_of("week/{name}.csv", ["entry_id", "exit_id"]) {
      expect not rows.any(row => row.starts_with("reject {pair} "))
    }
  }
}

// All that a run says of its stays, rivals and unmatched readings, except what depends on whose
// plates they are.
fn pairing_in(folder: Str) -> List<Text> {
  var cells: List<Str> = ["fee", "minutes", "score", "entry_id", "entry_time", "entry_plate"]
  cells += ["entry_confidence", "exit_id", "exit_time", "exit_plate", "exit_confidence"]
  heading: List<Str> = ["role", "doubts"]
  rows = columns_of("{folder}/firm.csv", cells).map(row => "proposed {row}")
    + columns_of("{folder}/review.csv", heading + cells)
    + columns_of("{folder}/unmatched.csv", ["id", "time", "plate", "confidence", "direction"])
  rows
    .map(row => row.words().filter(word => word != "unsure_plate" and word != "parked_twice"))
    .map(words => words.join(" "))
    .sorted()
}

// Compares the run in week/, which printed `summary`, with runs on files that were changed by hand.
// `left` are those of `lines` that it should have paired, with the corrections in `changes`.
fn expect_as_by_hand(summary: Str, lines: [Text], left: [Text], changes: [Text], ruled: [Text]) {
  ids = left.map(line => line.cut(' ').0)

  // To discard a reading or set it aside is the same as to delete its row.
  rows = changes.filter(row => ids.any(id => row.starts_with("correct {id} "))) + ruled
  as_read = lines.filter(line => ids.has(line.cut(' ').0))
  write_file("readings.csv", samples.readings_csv(as_read.join("\n")))
  write_file("a.csv", samples.decisions_csv(rows.join("\n")))
  deleted = run_command("{inputs} --decisions a.csv --out deleted")
  expect deleted.exit_code == 0 and deleted.stdout.lines()[0] == summary.lines()[0]
  for name in ["firm", "review", "unmatched", "decided"] {
    expect read_file("week/{name}.csv") == read_file("deleted/{name}.csv")
  }

  // A corrected reading is paired and scored as if its row had been edited.
  write_file("readings.csv", samples.readings_csv(left.join("\n")))
  write_file("a.csv", samples.decisions_csv(ruled.join("\n")))
  expect run_command("{inputs} --decisions a.csv --out edited").exit_code == 0
  expect pairing_in("week") == pairing_in("edited")
  expect read_file("week/decided.csv") == read_file("edited/decided.csv")
}

test "random decisions are carried out and keep the rules, in any order and any files" (seed: u32)
    with scenarios {
  var rng = random.new(seed)
  lines = random_lines(edit rng)
  var amended = copy lines
  changes = amend_at_random(edit amended, edit rng)
  ruled = random_ruling_lines(amended, edit rng)
  var rows = changes + ruled
  rng.shuffle(edit rows)
  split = rng.below(rows.size + 1)
  with_tool(() => {
    write_file("readings.csv", samples.readings_csv(lines.join("\n")))
    write_file("a.csv", samples.decisions_csv(rows[..split].join("\n")))
    write_file("b.csv", samples.decisions_csv(rows[split..].join("\n")))
    result = run_command("{inputs} --decisions a.csv --decisions b.csv --out week")
    expect result.exit_code == 0
    expect_each_reading_once(lines)
    expect_no_plate_billed_twice()
    expect_carried_out(ruled)
    expect_as_by_hand(result.stdout, lines, amended, changes, ruled)
  })
}

// The four readings are all of one visit, so a bill is right only if there's no other stay.
test "whatever reviewers decide of a visit that's read twice, no second stay is billed" (seed: u32)
    with scenarios {
  var rng = random.new(seed), lines = List<Text>(), rows = List<Text>()
  seen = ["AB12CDE", ["AB12CDE", "A812CDE", "AB12CD", "AB1?CDE"][rng.below(4)]]
  given = ["AB12CDE", "AB72CDF", "XY99XYX"][rng.below(3)]
  for (direction, minute) in [("entry", "07:00"), ("exit", "17:00")] {
    for at, plate in seen {
      time = "{minute}:{rng.below(60).zero_pad(2)}"
      lines.push("{direction}{at} 1 {time} {direction} {plate} 0.{50 + rng.below(50)}")
      if rng.chance(0.4) { rows.push("correct {direction}{at} {given}") }
    }
  }

  pair = "entry{rng.below(2)} exit{rng.below(2)}"
  if rng.chance(0.5) {
    rows.push(["waive {pair}", "bill {pair} {given}"][rng.below(2)])
  }

  window = ["", "--repeat-window 30s"][rng.below(2)]
  with_tool(() => {
    write_file("decisions.csv", samples.decisions_csv(rows.join("\n")))
    stays = verdicts(lines.join("\n"), "--decisions decisions.csv {window}")[1..]
        .filter(row => not row.starts_with("rival"))
      + decided_fees()
    expect stays.size == 1 or not stays.any(row => row.starts_with("firm"))
  })
}

test "with random repeats and decisions, all goes as if each car was read once" (seed: u32)
    with scenarios {
  var rng = random.new(seed)
  lines = random_lines_with_repeats(edit rng)
  window = random_window(edit rng)
  var amended = copy lines
  changes = amend_at_random(edit amended, edit rng)
  ruled = random_ruling_lines(amended, edit rng)
  with_tool(() => {
    write_file("readings.csv", samples.readings_csv(lines.join("\n")))
    write_file("a.csv", samples.decisions_csv((changes + ruled).join("\n")))
    result = run_command("{inputs} --decisions a.csv --repeat-window {window} --out week")
    repeats = columns_of("week/repeats.csv", ["id"])
    expect result.stdout.ends_with(" discarded\nRepeats: {repeats.size} set aside\n")
    expect repeats_listed().sorted() == plain_model.plain_repeats(amended, window, ruled)
    expect columns_of("week/repeats.csv", ["time"]).is_sorted()
    expect_each_reading_once(lines, repeats)
    expect_no_plate_billed_twice()
    expect_carried_out(ruled)

    // To set a repeat aside is the same as to delete its row, and any rejection that names it.
    read_once = amended.filter(line => not repeats.any(id => line.starts_with("{id} ")))
    still_ruled = ruled.filter(row => not repeats.any(id => row.contains(" {id} ")))
    expect_as_by_hand(result.stdout, lines, read_once, changes, still_ruled)
  })
}

test "with repeats, the order of the rows doesn't affect the bills, even without ids" (seed: u32)
    with scenarios {
  var rng = random.new(seed)
  lines = random_lines_with_repeats(edit rng)
  var shuffled = copy lines
  rng.shuffle(edit shuffled)
  options = "{inputs} --repeat-window {random_window(edit rng)}"
  with_tool(() => {
    for (name, rows) in [("a", lines), ("b", shuffled)] {
      text = samples.readings_csv(rows.join("\n"))
      write_file("readings.csv", text)
      expect run_command("{options} --out {name}").exit_code == 0
      write_file("readings.csv", text.replace("id,time", "ignored,time"))
      expect run_command("{options} --out {name}_by_line").exit_code == 0
    }

    for name in ["firm", "review", "unmatched", "repeats"] {
      expect read_file("a/{name}.csv") == read_file("b/{name}.csv")
    }

    bill = ["plate", "fee", "entry_time", "exit_time"]
    expect columns_of("a_by_line/firm.csv", bill) == columns_of("a/firm.csv", bill)
    expect columns_of("b_by_line/firm.csv", bill) == columns_of("a/firm.csv", bill)
  })
}

test "a plate that's padded with control characters is the same plate" with scenarios {
  lines = """
    a 1 18:00 entry AB12CDE 0.9
    b 1 19:00 exit  AB12CDE\u{0}\u{0} 0.9
    c 2 07:00 entry AB12CDE\u{0}\u{0} 0.9
    d 2 09:30 exit  AB12CDE 0.9
    e 2 10:00 entry \u{0}\u{0} 0.9
    f 2 11:00 exit  \u{0}\u{0} 0.9
    g 2 12:00 entry \u{2}\u{1f}\u{7f}\u{9d} 0.9
    h 2 13:00 exit  \u{2}\u{1f}\u{7f}\u{9d} 0.9
    """
  with_tool(() => {
    expect verdicts(lines)
      == ["2 firm stays, 0 doubtful stays, 4 unmatched readings\n", "firm AB12CDE", "firm AB12CDE"]
    expect columns_of("week/firm.csv", ["fee", "entry_id", "exit_id"]) == ["2.00 a b", "4.50 c d"]
    expect columns_of("week/unmatched.csv", ["plate"]) == ["", "", "", ""]
  })
}

test "a padded correction is carried out, and a row of only padding is skipped" with scenarios {
  seen = samples.readings_csv("a 1 07:00 entry AB12CDE 0.95\nb 1 17:00 exit - 0")
  with_tool(() => {
    write_file("readings.csv", seen + ",,,\u{0}\u{0},\n")
    write_file("decisions.csv", samples.decisions_csv("correct b \u{0}AB12\u{1f}CDE\u{0}"))
    expect run_command("{inputs} --decisions decisions.csv --out week") == CommandResult {
      stdout: "1 firm stay, 0 doubtful stays, 0 unmatched readings\n"
        + "Decisions: 0 billed, 0 waived, 0 rejected, 1 corrected, 0 discarded\n",
    }

    expect columns_of("week/firm.csv", ["plate", "fee", "entry_id", "exit_id"])
      == ["AB12CDE 4.50 a b"]
  })
}

test "a bill whose plate is only padding refuses the run" with scenarios {
  with_tool(() => {
    write_file("bills.csv", samples.decisions_csv("bill a b \u{0}\u{0}"))
    expect_refusal("--decisions bills.csv", "bills.csv: line 2: plate is blank or missing")
  })
}

// Puts control characters anywhere in a plate. A line break would move the lines that a refusal
// names, so plate_text.tests tries those.
fn with_controls(plate: Str, edit rng: random.Rng) -> Text {
  var spelling = plate.char_list()
  for _ in 0..rng.below(4) {
    control = Char(u8(if rng.chance(0.5) { rng.below(0x20) } else { 0x7f + rng.below(0x21) }))
    if control is not '\n' | '\r' { spelling.insert(rng.below(spelling.size + 1), control) }
  }

  spelling.map(character => "{character}").join("")
}

// The file's cells have no commas or quotes.
fn with_controls_in_column(text: Str, column: Size, edit rng: random.Rng) -> Text {
  var changed = "{text.lines()[0]}\n"
  for line in text.lines()[1..] {
    var cells = line.split(',').map(cell => "{cell}")
    cells[column] = with_controls(cells[column], edit rng)
    changed.add("{cells.join(",")}\n")
  }

  changed
}

test "control characters in plates change no file and no message" (seed: u32) with scenarios {
  var rng = random.new(seed)
  lines = random_lines_with_repeats(edit rng)
  var amended = copy lines
  rows = amend_at_random(edit amended, edit rng) + random_ruling_lines(amended, edit rng)

  // There may also be a blank row, and a correction that's blank or is marked as not a formula.
  seen =
    samples.readings_csv("z 3 12:00 exit - 0\n" + lines.join("\n")) + [",,,,\n", ""][rng.below(2)]
  decisions = samples.decisions_csv(rows.join("\n"))
    + ["", "correct,,,z,\n", "correct,,,z,'=A1\n", "correct,,,z, 'A'=1\n"][rng.below(4)]
  padded =
    (with_controls_in_column(seen, 3, edit rng), with_controls_in_column(decisions, 4, edit rng))
  options = "{inputs} --decisions decisions.csv {["", "--repeat-window 30s"][rng.below(2)]}"
  with_tool(() => {
    write_file("readings.csv", seen)
    write_file("decisions.csv", decisions)
    plain = run_command("{options} --out plain")
    write_file("readings.csv", padded.0)
    write_file("decisions.csv", padded.1)
    expect run_command("{options} --out padded") == plain
    for name in ["firm", "review", "unmatched", "decided", "discarded", "repeats"] {
      expect read_file("padded/{name}.csv") == read_file("plain/{name}.csv")
    }
  })
}

test "a file that's wrong or missing is named, and nothing is written" with scenarios {
  with_tool(() => {
    expect run_command("{inputs} --outages x --out week")
      == CommandResult { exit_code: 2, stderr: "pair-stays: x: no such file or folder\n" }
    write_file("readings.csv", "time\n")
    expect run_command("{inputs} --out week") == CommandResult {
      exit_code: 1,
      stderr: "pair-stays: readings.csv: line 1: there's no column called direction\n",
    }

    expect read_file("week/firm.csv") is none
  })
}

test "an option that's given twice is refused, so that no file is ignored" with scenarios {
  with_tool(() => {
    write_file("none.csv", "start,end\n")
    (option, value) = each(
      ("--outages", "none.csv"),
      ("--confusions", "confusions.csv"),
      ("--tariff", "tariff.csv"),
    )
    expect run_command("{inputs} --outages outages.csv {option} {value} --out week")
      == CommandResult {
        exit_code: 2,
        stderr: "pair-stays: {option} was given twice (see --help)\n",
      }

    expect read_file("week/firm.csv") is none
  })
}

test "an earlier report isn't overwritten" with scenarios {
  with_tool(() => {
    write_file("week/review.csv", "my notes")
    expect run_command("{inputs} --out week") == CommandResult {
      exit_code: 3,
      stderr: "pair-stays: can't create week: it already exists\n",
    }

    expect read_file("week/review.csv") == "my notes" and read_file("week/firm.csv") is none
  })
}

test "whatever fails, there are three files or none" with scenarios {
  with_tool(() => check_all_or_nothing("{inputs} --out week"))
}

test "whatever fails with decisions, there are five files or none" with scenarios {
  with_tool(() => check_all_or_nothing("{inputs} --decisions decisions.csv --out week"))
}

test "whatever fails with a window, there are four files or none" with scenarios {
  with_tool(() => check_all_or_nothing("{inputs} --repeat-window 30s --out week"))
}

test "two runs into one folder don't mix their files" with scenarios {
  with_tool(() => {
    check_concurrent("{inputs} --out week", "{inputs} --out week --long-stay 1h", busy: ["busy"])
  })
}

table InputFile | path: Str {
  readings      | "readings.csv"
  confusions    | "confusions.csv"
  tariff        | "tariff.csv"
  outages       | "outages.csv"
  decisions     | "decisions.csv"
}

// Changes one byte of a valid file, or truncates the file there.
test "a damaged file is read or refused, and never crashes the program" (
  file: InputFile,
  position: u16,
  new_byte: u8?,
) with scenarios {
  with_tool(() => {
    var bytes = scenarios.read_file_bytes(file.path) else panic("the file is there")
    at = Int(position) % bytes.size
    if new_byte is some(byte) { bytes[at] = byte } else { bytes.truncate(at) }
    write_file(file.path, bytes)

    options = if file == :decisions { "--decisions decisions.csv" } else { "" }
    result = run_command("{inputs} --outages outages.csv --out week {options}")
    expect result.exit_code == 0 or result.stderr.starts_with("pair-stays: {file.path}: ")
  })
}
