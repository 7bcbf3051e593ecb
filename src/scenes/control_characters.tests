// Control characters in a plate change no answer.
import random
import server/scenarios { CommandResult, read_file, run_command, write_file }
import /src/main { inputs, with_tool }
import /src/random_lots { amend_at_random, random_lines_with_repeats, random_ruling_lines }
import /src/samples
import ./helpers { columns_of, expect_refusal, verdicts }

// Puts control characters anywhere in a plate. A line break would move the lines that a refusal
// names, so plate_text.tests tries those.
fn with_controls(plate: Str, edit rng: random.Rng) -> Text {
  var spelling = plate.char_list()
  for _ in 0..rng.below(4) {
    control = Char(u8(if rng.chance(0.5) { rng.below(0x20) } else { 0x7f + rng.below(0x21) }))
    if control is not '\n' | '\r' { spelling.insert(rng.below(spelling.size + 1), control) }
  }

  spelling.map(character => "{character}").join("")
}

// The file's cells have no commas or quotes.
fn with_controls_in_column(text: Str, column: Size, edit rng: random.Rng) -> Text {
  var changed = "{text.lines()[0]}\n"
  for line in text.lines()[1..] {
    var cells = line.split(',').map(cell => "{cell}")
    cells[column] = with_controls(cells[column], edit rng)
    changed.add("{cells.join(",")}\n")
  }

  changed
}

test "a plate that's padded with control characters is the same plate" with scenarios {
  lines = """
    a 1 18:00 entry AB12CDE 0.9
    b 1 19:00 exit  AB12CDE\u{0}\u{0} 0.9
    c 2 07:00 entry AB12CDE\u{0}\u{0} 0.9
    d 2 09:30 exit  AB12CDE 0.9
    e 2 10:00 entry \u{0}\u{0} 0.9
    f 2 11:00 exit  \u{0}\u{0} 0.9
    g 2 12:00 entry \u{2}\u{1f}\u{7f}\u{9d} 0.9
    h 2 13:00 exit  \u{2}\u{1f}\u{7f}\u{9d} 0.9
    """
  with_tool(() => {
    expect verdicts(lines)
      == ["2 firm stays, 0 doubtful stays, 4 unmatched readings\n", "firm AB12CDE", "firm AB12CDE"]
    expect columns_of("week/firm.csv", ["fee", "entry_id", "exit_id"]) == ["2.00 a b", "4.50 c d"]
    expect columns_of("week/unmatched.csv", ["plate"]) == ["", "", "", ""]
  })
}

test "a padded correction is carried out, and a row of only padding is skipped" with scenarios {
  seen = samples.readings_csv("a 1 07:00 entry AB12CDE 0.95\nb 1 17:00 exit - 0")
  with_tool(() => {
    write_file("readings.csv", seen + ",,,\u{0}\u{0},\n")
    write_file("decisions.csv", samples.decisions_csv("correct b \u{0}AB12\u{1f}CDE\u{0}"))
    expect run_command("{inputs} --decisions decisions.csv --out week") == CommandResult {
      stdout: "1 firm stay, 0 doubtful stays, 0 unmatched readings\n"
        + "Decisions: 0 billed, 0 waived, 0 rejected, 1 corrected, 0 discarded\n",
    }

    expect columns_of("week/firm.csv", ["plate", "fee", "entry_id", "exit_id"])
      == ["AB12CDE 4.50 a b"]
  })
}

test "a bill whose plate is only padding refuses the run" with scenarios {
  with_tool(() => {
    write_file("bills.csv", samples.decisions_csv("bill a b \u{0}\u{0}"))
    expect_refusal("--decisions bills.csv", "bills.csv: line 2: plate is blank or missing")
  })
}

test "control characters in plates change no file and no message" (seed: u32) with scenarios {
  var rng = random.new(seed)
  lines = random_lines_with_repeats(edit rng)
  var amended = copy lines
  rows = amend_at_random(edit amended, edit rng) + random_ruling_lines(amended, edit rng)

  // There may also be a blank row, and a correction that's blank or is marked as not a formula.
  seen =
    samples.readings_csv("z 3 12:00 exit - 0\n" + lines.join("\n")) + [",,,,\n", ""][rng.below(2)]
  decisions = samples.decisions_csv(rows.join("\n"))
    + ["", "correct,,,z,\n", "correct,,,z,'=A1\n", "correct,,,z, 'A'=1\n"][rng.below(4)]
  padded =
    (with_controls_in_column(seen, 3, edit rng), with_controls_in_column(decisions, 4, edit rng))
  options = "{inputs} --decisions decisions.csv {["", "--repeat-window 30s"][rng.below(2)]}"
  with_tool(() => {
    write_file("readings.csv", seen)
    write_file("decisions.csv", decisions)
    plain = run_command("{options} --out plain")
    write_file("readings.csv", padded.0)
    write_file("decisions.csv", padded.1)
    expect run_command("{options} --out padded") == plain
    for name in ["firm", "review", "unmatched", "decided", "discarded", "repeats"] {
      expect read_file("padded/{name}.csv") == read_file("plain/{name}.csv")
    }
  })
}
