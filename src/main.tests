// These tests run the real main on a simulated machine.
import random
import server/scenarios {
  CommandResult, check_all_or_nothing, check_concurrent, read_file, run_command, write_file,
}
import ./random_lots { amend_at_random, random_lines_with_repeats, random_ruling_lines }
import ./samples
import ./scenes/helpers { columns_of, expect_refusal, pair_header, verdicts }

const period = """
  a 1 07:30 entry AB12CDE 0.97
  b 1 17:30 exit  A812CDE 0.6
  c 2 07:30 entry AB1ZCDE 0.55
  d 2 17:30 exit  AB12CDE 0.96
  e 2 18:00 exit  XY99XYX 0.9
  """

pub const inputs = "readings.csv --confusions confusions.csv --tariff tariff.csv"

pub fn with_tool(scene: fn()) {
  readings_csv = samples.readings_csv(period)
  scenarios.run(
    main,
    autostart: false,
    files: [
      ("readings.csv", readings_csv),
      ("confusions.csv", "first,second\n8,B\n2,Z\n5,S\n"),
      ("tariff.csv", samples.tariff_csv),
      ("outages.csv", "start,end\n2027-02-02T12:00:00Z,2027-02-02T12:30:00Z\n"),
      ("decisions.csv", "decision,entry_id,exit_id,id,plate\nbill,a,b,,AB12CDE\ndiscard,,,e,\n"),
    ],
    scene,
  )
}

test "a run writes the three files" with scenarios {
  with_tool(() => {
    expect run_command("{inputs} --outages outages.csv --out week")
      == CommandResult { stdout: "1 firm stay, 1 doubtful stay, 1 unmatched reading\n" }
    expect read_file("week/firm.csv")
      == "plate,fee,minutes,score,{pair_header}\n"
        + "AB12CDE,4.50,600,47,"
        + "a,2027-02-01T07:30:00Z,AB12CDE,0.97,b,2027-02-01T17:30:00Z,A812CDE,0.60\n"
    expect read_file("week/review.csv")
      == "case,role,doubts,plate,fee,minutes,score,{pair_header}\n"
        + "1,proposed,outage,AB12CDE,4.50,600,47,"
        + "c,2027-02-02T07:30:00Z,AB1ZCDE,0.55,d,2027-02-02T17:30:00Z,AB12CDE,0.96\n"
    expect read_file("week/unmatched.csv")
      == "id,time,plate,confidence,direction,case\ne,2027-02-02T18:00:00Z,XY99XYX,0.90,exit,\n"
    expect read_file("week/decided.csv") is none and read_file("week/discarded.csv") is none
  })
}

test "a plate that's padded with control characters is the same plate" with scenarios {
  lines = """
    a 1 18:00 entry AB12CDE 0.9
    b 1 19:00 exit  AB12CDE\u{0}\u{0} 0.9
    c 2 07:00 entry AB12CDE\u{0}\u{0} 0.9
    d 2 09:30 exit  AB12CDE 0.9
    e 2 10:00 entry \u{0}\u{0} 0.9
    f 2 11:00 exit  \u{0}\u{0} 0.9
    g 2 12:00 entry \u{2}\u{1f}\u{7f}\u{9d} 0.9
    h 2 13:00 exit  \u{2}\u{1f}\u{7f}\u{9d} 0.9
    """
  with_tool(() => {
    expect verdicts(lines)
      == ["2 firm stays, 0 doubtful stays, 4 unmatched readings\n", "firm AB12CDE", "firm AB12CDE"]
    expect columns_of("week/firm.csv", ["fee", "entry_id", "exit_id"]) == ["2.00 a b", "4.50 c d"]
    expect columns_of("week/unmatched.csv", ["plate"]) == ["", "", "", ""]
  })
}

test "a padded correction is carried out, and a row of only padding is skipped" with scenarios {
  seen = samples.readings_csv("a 1 07:00 entry AB12CDE 0.95\nb 1 17:00 exit - 0")
  with_tool(() => {
    write_file("readings.csv", seen + ",,,\u{0}\u{0},\n")
    write_file("decisions.csv", samples.decisions_csv("correct b \u{0}AB12\u{1f}CDE\u{0}"))
    expect run_command("{inputs} --decisions decisions.csv --out week") == CommandResult {
      stdout: "1 firm stay, 0 doubtful stays, 0 unmatched readings\n"
        + "Decisions: 0 billed, 0 waived, 0 rejected, 1 corrected, 0 discarded\n",
    }

    expect columns_of("week/firm.csv", ["plate", "fee", "entry_id", "exit_id"])
      == ["AB12CDE 4.50 a b"]
  })
}

test "a bill whose plate is only padding refuses the run" with scenarios {
  with_tool(() => {
    write_file("bills.csv", samples.decisions_csv("bill a b \u{0}\u{0}"))
    expect_refusal("--decisions bills.csv", "bills.csv: line 2: plate is blank or missing")
  })
}

// Puts control characters anywhere in a plate. A line break would move the lines that a refusal
// names, so plate_text.tests tries those.
fn with_controls(plate: Str, edit rng: random.Rng) -> Text {
  var spelling = plate.char_list()
  for _ in 0..rng.below(4) {
    control = Char(u8(if rng.chance(0.5) { rng.below(0x20) } else { 0x7f + rng.below(0x21) }))
    if control is not '\n' | '\r' { spelling.insert(rng.below(spelling.size + 1), control) }
  }

  spelling.map(character => "{character}").join("")
}

// The file's cells have no commas or quotes.
fn with_controls_in_column(text: Str, column: Size, edit rng: random.Rng) -> Text {
  var changed = "{text.lines()[0]}\n"
  for line in text.lines()[1..] {
    var cells = line.split(',').map(cell => "{cell}")
    cells[column] = with_controls(cells[column], edit rng)
    changed.add("{cells.join(",")}\n")
  }

  changed
}

test "control characters in plates change no file and no message" (seed: u32) with scenarios {
  var rng = random.new(seed)
  lines = random_lines_with_repeats(edit rng)
  var amended = copy lines
  rows = amend_at_random(edit amended, edit rng) + random_ruling_lines(amended, edit rng)

  // There may also be a blank row, and a correction that's blank or is marked as not a formula.
  seen =
    samples.readings_csv("z 3 12:00 exit - 0\n" + lines.join("\n")) + [",,,,\n", ""][rng.below(2)]
  decisions = samples.decisions_csv(rows.join("\n"))
    + ["", "correct,,,z,\n", "correct,,,z,'=A1\n", "correct,,,z, 'A'=1\n"][rng.below(4)]
  padded =
    (with_controls_in_column(seen, 3, edit rng), with_controls_in_column(decisions, 4, edit rng))
  options = "{inputs} --decisions decisions.csv {["", "--repeat-window 30s"][rng.below(2)]}"
  with_tool(() => {
    write_file("readings.csv", seen)
    write_file("decisions.csv", decisions)
    plain = run_command("{options} --out plain")
    write_file("readings.csv", padded.0)
    write_file("decisions.csv", padded.1)
    expect run_command("{options} --out padded") == plain
    for name in ["firm", "review", "unmatched", "decided", "discarded", "repeats"] {
      expect read_file("padded/{name}.csv") == read_file("plain/{name}.csv")
    }
  })
}

test "a file that's wrong or missing is named, and nothing is written" with scenarios {
  with_tool(() => {
    expect run_command("{inputs} --outages x --out week")
      == CommandResult { exit_code: 2, stderr: "pair-stays: x: no such file or folder\n" }
    write_file("readings.csv", "time\n")
    expect run_command("{inputs} --out week") == CommandResult {
      exit_code: 1,
      stderr: "pair-stays: readings.csv: line 1: there's no column called direction\n",
    }

    expect read_file("week/firm.csv") is none
  })
}

test "an option that's given twice is refused, so that no file is ignored" with scenarios {
  with_tool(() => {
    write_file("none.csv", "start,end\n")
    (option, value) = each(
      ("--outages", "none.csv"),
      ("--confusions", "confusions.csv"),
      ("--tariff", "tariff.csv"),
    )
    expect run_command("{inputs} --outages outages.csv {option} {value} --out week")
      == CommandResult {
        exit_code: 2,
        stderr: "pair-stays: {option} was given twice (see --help)\n",
      }

    expect read_file("week/firm.csv") is none
  })
}

test "an earlier report isn't overwritten" with scenarios {
  with_tool(() => {
    write_file("week/review.csv", "my notes")
    expect run_command("{inputs} --out week") == CommandResult {
      exit_code: 3,
      stderr: "pair-stays: can't create week: it already exists\n",
    }

    expect read_file("week/review.csv") == "my notes" and read_file("week/firm.csv") is none
  })
}

test "whatever fails, there are three files or none" with scenarios {
  with_tool(() => check_all_or_nothing("{inputs} --out week"))
}

test "whatever fails with decisions, there are five files or none" with scenarios {
  with_tool(() => check_all_or_nothing("{inputs} --decisions decisions.csv --out week"))
}

test "whatever fails with a window, there are four files or none" with scenarios {
  with_tool(() => check_all_or_nothing("{inputs} --repeat-window 30s --out week"))
}

test "two runs into one folder don't mix their files" with scenarios {
  with_tool(() => {
    check_concurrent("{inputs} --out week", "{inputs} --out week --long-stay 1h", busy: ["busy"])
  })
}

table InputFile | path: Str {
  readings      | "readings.csv"
  confusions    | "confusions.csv"
  tariff        | "tariff.csv"
  outages       | "outages.csv"
  decisions     | "decisions.csv"
}

// Changes one byte of a valid file, or truncates the file there.
test "a damaged file is read or refused, and never crashes the program" (
  file: InputFile,
  position: u16,
  new_byte: u8?,
) with scenarios {
  with_tool(() => {
    var bytes = scenarios.read_file_bytes(file.path) else panic("the file is there")
    at = Int(position) % bytes.size
    if new_byte is some(byte) { bytes[at] = byte } else { bytes.truncate(at) }
    write_file(file.path, bytes)

    options = if file == :decisions { "--decisions decisions.csv" } else { "" }
    result = run_command("{inputs} --outages outages.csv --out week {options}")
    expect result.exit_code == 0 or result.stderr.starts_with("pair-stays: {file.path}: ")
  })
}
