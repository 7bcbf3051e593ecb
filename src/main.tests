// These tests run the real main on a simulated machine.
import server/scenarios {
  CommandResult, check_all_or_nothing, check_concurrent, read_file, run_command, write_file,
}
import ./samples

const period = """
  a 1 07:30 entry AB12CDE 0.97
  b 1 17:30 exit  A812CDE 0.6
  c 2 07:30 entry AB1ZCDE 0.55
  d 2 17:30 exit  AB12CDE 0.96
  e 2 18:00 exit  XY99XYX 0.9
  """

const inputs = "readings.csv --confusions confusions.csv --tariff tariff.csv"

fn with_tool(scene: fn()) {
  readings_csv = samples.readings_csv(period)
  scenarios.run(
    main,
    autostart: false,
    files: [
      ("readings.csv", readings_csv),
      ("confusions.csv", "first,second\n8,B\n2,Z\n5,S\n"),
      ("tariff.csv", samples.tariff_csv),
      ("outages.csv", "start,end\n2027-02-02T12:00:00Z,2027-02-02T12:30:00Z\n"),
      ("decisions.csv", "decision,entry_id,exit_id,id,plate\nbill,a,b,,AB12CDE\ndiscard,,,e,\n"),
    ],
    scene,
  )
}

fn rows_of(path: Str) -> List<Text> {
  text = read_file(path) else panic("the file was written")
  text.lines()[1..].map(line => "{line}")
}

test "a run writes the three files" with scenarios {
  with_tool(() => {
    expect run_command("{inputs} --outages outages.csv --out week")
      == CommandResult { stdout: "1 firm stay, 1 doubtful stay, 1 unmatched reading\n" }
    expect rows_of("week/firm.csv") == [
      "AB12CDE,4.50,600,47,a,2027-02-01T07:30:00Z,AB12CDE,0.97,b,2027-02-01T17:30:00Z,A812CDE,0.60",
    ]
    expect rows_of("week/review.csv") == [
      "1,proposed,outage,AB12CDE,4.50,600,47,"
        + "c,2027-02-02T07:30:00Z,AB1ZCDE,0.55,d,2027-02-02T17:30:00Z,AB12CDE,0.96",
    ]
    expect rows_of("week/unmatched.csv") == ["e,2027-02-02T18:00:00Z,XY99XYX,0.90,exit,"]
    expect read_file("week/decided.csv") is none and read_file("week/discarded.csv") is none
  })
}

test "the limit on long stays can be moved" with scenarios {
  with_tool(() => {
    expect run_command("{inputs} --out a").stdout.starts_with("2 firm stays, 0 doubtful")
    expect run_command("{inputs} --out b --long-stay 9h").stdout
      .starts_with("0 firm stays, 2 doubt")
    expect run_command("{inputs} --out c --long-stay 0s").exit_code == 2
  })
}

test "by default, a stay of 16 hours is billed, and one a second longer isn't" with scenarios {
  with_tool(() => {
    text = samples.readings_csv("a 1 07:00 entry AB12CDE 1\nb 1 23:00 exit AB12CDE 1")
    write_file("readings.csv", text)
    expect run_command("{inputs} --out a").stdout.starts_with("1 firm stay, 0 doubtful")
    write_file("readings.csv", text.replace("23:00:00", "23:00:01"))
    expect run_command("{inputs} --out b").stdout.starts_with("0 firm stays, 1 doubtful")
  })
}

// Runs the command on these readings. Returns its summary, then the plate of each firm stay, and
// then the role, doubts and plate of each row for review.
fn verdicts(lines: Str, options: Str = "") -> List<Text> {
  write_file("readings.csv", samples.readings_csv(lines))
  result = run_command("{inputs} --out week {options}")
  expect result.exit_code == 0
  [result.stdout]
    + rows_of("week/firm.csv").map(row => "firm {row.cut(',').0}")
    + rows_of("week/review.csv").map(row => row.split(',').list()[1..4].join(" "))
}

test "drop-offs aren't billed as days and nights when the exit's clock is behind" with scenarios {
  lines = """
    a 1 06:59:30 exit  AB12CDE 0.95
    b 1 07:00:00 entry AB12CDE 0.95
    c 1 16:59:30 exit  AB12CDE 0.95
    d 1 17:00:00 entry AB12CDE 0.95
    e 2 06:59:30 exit  AB12CDE 0.95
    f 2 07:00:00 entry AB12CDE 0.95
    """
  with_tool(() => {
    expect verdicts(lines) == [
      "0 firm stays, 2 doubtful stays, 2 unmatched readings\n",
      "proposed seen_between AB12CDE",
      "proposed seen_between AB12CDE",
    ]
  })
}

test "a stay is held by an exit five minutes before it, or an entry five after" with scenarios {
  lines = """
    a 1 06:55:00 exit  AB12CDE 0.95
    b 1 07:00:00 entry AB12CDE 0.95
    c 1 17:00:00 exit  AB12CDE 0.95
    d 1 07:00:00 entry KL34MNP 0.95
    e 1 17:00:00 exit  KL34MNP 0.95
    f 1 17:05:00 entry KL34MNP 0.95
    g 1 06:54:59 exit  WX77YHT 0.95
    h 1 07:00:00 entry WX77YHT 0.95
    i 1 17:00:00 exit  WX77YHT 0.95
    j 1 17:05:01 entry WX77YHT 0.95
    """
  with_tool(() => {
    expect verdicts(lines) == [
      "1 firm stay, 2 doubtful stays, 4 unmatched readings\n",
      "firm WX77YHT",
      "proposed seen_between AB12CDE",
      "proposed seen_between KL34MNP",
    ]
  })
}

test "two visits with partly read plates between them aren't billed as a night" with scenarios {
  lines = """
    a 1 18:00 entry AB12CDE 0.95
    b 1 19:00 exit  AB1???? 0.3
    c 2 07:00 entry ????CDE 0.3
    d 2 09:30 exit  AB12CDE 0.95
    e 1 18:00 entry KL34MNP 0.95
    f 1 20:00 exit  K??4??P 0.3
    g 2 09:30 exit  KL34MNP 0.95
    """
  with_tool(() => {
    expect verdicts(lines) == [
      "0 firm stays, 2 doubtful stays, 3 unmatched readings\n",
      "proposed seen_between AB12CDE",
      "proposed seen_between KL34MNP",
    ]
  })
}

test "a night is billed if no partly read plate during it fits" with scenarios {
  lines = """
    a 1 22:00 entry AB12CDE 0.95
    b 1 22:30 exit  AB????? 0.3
    c 1 23:00 exit  AB1???  0.3
    d 1 23:30 exit  A81???? 0.3
    e 2 05:00 entry -       0.0
    f 2 06:30 exit  AB12CDE 0.95
    g 2 08:00 entry ????CDE 0.3
    """
  with_tool(() => {
    expect verdicts(lines)
      == ["1 firm stay, 0 doubtful stays, 5 unmatched readings\n", "firm AB12CDE"]
  })
}

test "a car that both gates read twice, with one mistake, isn't billed as two" with scenarios {
  lines = """
    a 1 07:00:00 entry AB12CDE 0.95
    b 1 07:00:02 entry A812CDE 0.7
    c 1 17:00:00 exit  AB12CDE 0.95
    d 1 17:00:02 exit  A812CDE 0.7
    """
  with_tool(() => {
    expect verdicts(lines) == [
      "0 firm stays, 2 doubtful stays, 0 unmatched readings\n",
      "proposed parked_twice AB12CDE",
      "proposed parked_twice A812CDE",
    ]
  })
}

test "similar plates are held if they pass both gates within 60 seconds" with scenarios {
  lines = """
    a 1 07:00:00 entry AB12CDE 0.95
    b 1 07:01:00 entry AB13CDE 0.95
    c 1 17:00:00 exit  AB12CDE 0.95
    d 1 17:01:00 exit  AB13CDE 0.95
    e 1 07:00:00 entry KL34MNP 0.95
    f 1 07:00:02 entry KL37MNP 0.95
    g 1 17:00:00 exit  KL34MNP 0.95
    h 1 17:01:01 exit  KL37MNP 0.95
    """
  with_tool(() => {
    expect verdicts(lines) == [
      "2 firm stays, 2 doubtful stays, 0 unmatched readings\n",
      "firm KL34MNP",
      "firm KL37MNP",
      "proposed parked_twice AB12CDE",
      "proposed parked_twice AB13CDE",
    ]
  })
}

test "an outage that's still going on holds a stay, as does one that has ended" with scenarios {
  lines = """
    a 1 07:00 entry AB12CDE 0.95
    b 1 17:00 exit  AB12CDE 0.95
    c 2 07:00 entry AB12CDE 0.95
    d 2 17:00 exit  AB12CDE 0.95
    e 3 07:00 entry AB12CDE 0.95
    f 3 17:00 exit  AB12CDE 0.95
    """
  with_tool(() => {
    write_file(
      "outages.csv",
      "start,end\n2027-02-01T12:00:00Z,2027-02-01T12:30:00Z\n2027-02-03T12:00:00Z,\n",
    )
    expect verdicts(lines, "--outages outages.csv") == [
      "1 firm stay, 2 doubtful stays, 0 unmatched readings\n",
      "firm AB12CDE",
      "proposed outage AB12CDE",
      "proposed outage AB12CDE",
    ]
  })
}

const decided_header = "decision,plate,fee,minutes,"
  + "entry_id,entry_time,entry_plate,entry_confidence,exit_id,exit_time,exit_plate,exit_confidence"

test "decided stays and discarded readings are in two more files, and no other" with scenarios {
  with_tool(() => {
    expect run_command("{inputs} --decisions decisions.csv --out week") == CommandResult {
      stdout: "1 firm stay, 0 doubtful stays, 0 unmatched readings\n"
        + "Decisions: 1 billed, 0 waived, 0 rejected, 0 corrected, 1 discarded\n",
    }

    expect rows_of("week/decided.csv") == [
      "bill,AB12CDE,4.50,600,"
        + "a,2027-02-01T07:30:00Z,AB12CDE,0.97,b,2027-02-01T17:30:00Z,A812CDE,0.60",
    ]
    expect rows_of("week/discarded.csv") == ["e,2027-02-02T18:00:00Z,XY99XYX,0.90,exit"]
    expect rows_of("week/firm.csv").size == 1 and rows_of("week/unmatched.csv").is_empty()
  })
}

test "the two files and the second line are there even if nothing was decided" with scenarios {
  with_tool(() => {
    write_file("decisions.csv", "decision\n")
    expect run_command("{inputs} --decisions decisions.csv --out week").stdout
      == "2 firm stays, 0 doubtful stays, 1 unmatched reading\n"
        + "Decisions: 0 billed, 0 waived, 0 rejected, 0 corrected, 0 discarded\n"
    expect read_file("week/decided.csv") == "{decided_header}\n"
    expect read_file("week/discarded.csv") == "id,time,plate,confidence,direction\n"
  })
}

test "a file that's wrong or missing is named, and nothing is written" with scenarios {
  with_tool(() => {
    expect run_command("{inputs} --outages x --out week")
      == CommandResult { exit_code: 2, stderr: "pair-stays: x: no such file or folder\n" }
    write_file("readings.csv", "time\n")
    expect run_command("{inputs} --out week") == CommandResult {
      exit_code: 1,
      stderr: "pair-stays: readings.csv: line 1: there's no column called direction\n",
    }

    expect read_file("week/firm.csv") is none
  })
}

test "an option that's given twice is refused, so that no file is ignored" with scenarios {
  with_tool(() => {
    write_file("none.csv", "start,end\n")
    (option, value) = each(
      ("--outages", "none.csv"),
      ("--confusions", "confusions.csv"),
      ("--tariff", "tariff.csv"),
    )
    expect run_command("{inputs} --outages outages.csv {option} {value} --out week")
      == CommandResult {
        exit_code: 2,
        stderr: "pair-stays: {option} was given twice (see --help)\n",
      }

    expect read_file("week/firm.csv") is none
  })
}

test "an earlier report isn't overwritten" with scenarios {
  with_tool(() => {
    write_file("week/review.csv", "my notes")
    expect run_command("{inputs} --out week") == CommandResult {
      exit_code: 3,
      stderr: "pair-stays: can't create week: it already exists\n",
    }

    expect read_file("week/review.csv") == "my notes" and read_file("week/firm.csv") is none
  })
}

test "whatever fails, there are three files or none" with scenarios {
  with_tool(() => check_all_or_nothing("{inputs} --out week"))
}

test "whatever fails with decisions, there are five files or none" with scenarios {
  with_tool(() => check_all_or_nothing("{inputs} --decisions decisions.csv --out week"))
}

test "two runs into one folder don't mix their files" with scenarios {
  with_tool(() => {
    check_concurrent("{inputs} --out week", "{inputs} --out week --long-stay 1h", busy: ["busy"])
  })
}

table InputFile | path: Str {
  readings      | "readings.csv"
  confusions    | "confusions.csv"
  tariff        | "tariff.csv"
  outages       | "outages.csv"
  decisions     | "decisions.csv"
}

// Changes one byte of a valid file, or truncates the file there.
test "a damaged file is read or refused, and never crashes the program" (
  file: InputFile,
  position: u16,
  new_byte: u8?,
) with scenarios {
  with_tool(() => {
    var bytes = scenarios.read_file_bytes(file.path) else panic("the file is there")
    at = Int(position) % bytes.size
    if new_byte is some(byte) { bytes[at] = byte } else { bytes.truncate(at) }
    write_file(file.path, bytes)

    options = if file == :decisions { "--decisions decisions.csv" } else { "" }
    result = run_command("{inputs} --outages outages.csv --out week {options}")
    expect result.exit_code == 0 or result.stderr.starts_with("pair-stays: {file.path}: ")
  })
}
