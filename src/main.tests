// These tests run the real main on a simulated machine. They cover its options and its files, and
// those in scenes/ cover the rest, by subject.
import server/scenarios { CommandResult, read_file, run_command, write_file }
import ./samples
import ./scenes/helpers { pair_header }

const period = """
  a 1 07:30 entry AB12CDE 0.97
  b 1 17:30 exit  A812CDE 0.6
  c 2 07:30 entry AB1ZCDE 0.55
  d 2 17:30 exit  AB12CDE 0.96
  e 2 18:00 exit  XY99XYX 0.9
  """

pub const inputs = "readings.csv --confusions confusions.csv --tariff tariff.csv"

// Runs a scene on a machine that has one of each input file.
pub fn with_tool(scene: fn()) {
  readings_csv = samples.readings_csv(period)
  scenarios.run(
    main,
    autostart: false,
    files: [
      ("readings.csv", readings_csv),
      ("confusions.csv", "first,second\n8,B\n2,Z\n5,S\n"),
      ("tariff.csv", samples.tariff_csv),
      ("outages.csv", "start,end\n2027-02-02T12:00:00Z,2027-02-02T12:30:00Z\n"),
      ("decisions.csv", "decision,entry_id,exit_id,id,plate\nbill,a,b,,AB12CDE\ndiscard,,,e,\n"),
    ],
    scene,
  )
}

test "a run writes the three files" with scenarios {
  with_tool(() => {
    expect run_command("{inputs} --outages outages.csv --out week")
      == CommandResult { stdout: "1 firm stay, 1 doubtful stay, 1 unmatched reading\n" }
    expect read_file("week/firm.csv")
      == "plate,fee,minutes,score,{pair_header}\n"
        + "AB12CDE,4.50,600,47,"
        + "a,2027-02-01T07:30:00Z,AB12CDE,0.97,b,2027-02-01T17:30:00Z,A812CDE,0.60\n"
    expect read_file("week/review.csv")
      == "case,role,doubts,plate,fee,minutes,score,{pair_header}\n"
        + "1,proposed,outage,AB12CDE,4.50,600,47,"
        + "c,2027-02-02T07:30:00Z,AB1ZCDE,0.55,d,2027-02-02T17:30:00Z,AB12CDE,0.96\n"
    expect read_file("week/unmatched.csv")
      == "id,time,plate,confidence,direction,case\ne,2027-02-02T18:00:00Z,XY99XYX,0.90,exit,\n"
    expect read_file("week/decided.csv") is none and read_file("week/discarded.csv") is none
  })
}

test "the help names every file that a run may write" with scenarios {
  name = each("firm", "review", "unmatched", "decided", "discarded", "repeats")
  with_tool(() => { expect run_command("--help").stdout.contains(" {name}.csv") })
}

test "a file that's wrong or missing is named, and nothing is written" with scenarios {
  with_tool(() => {
    expect run_command("{inputs} --outages x --out week")
      == CommandResult { exit_code: 2, stderr: "pair-stays: x: no such file or folder\n" }
    write_file("readings.csv", "time\n")
    expect run_command("{inputs} --out week") == CommandResult {
      exit_code: 1,
      stderr: "pair-stays: readings.csv: line 1: there's no column called direction\n",
    }

    expect read_file("week/firm.csv") is none
  })
}

test "an option that's given twice is refused, so that no file is ignored" with scenarios {
  with_tool(() => {
    write_file("none.csv", "start,end\n")
    (option, value) = each(
      ("--outages", "none.csv"),
      ("--confusions", "confusions.csv"),
      ("--tariff", "tariff.csv"),
    )
    expect run_command("{inputs} --outages outages.csv {option} {value} --out week")
      == CommandResult {
        exit_code: 2,
        stderr: "pair-stays: {option} was given twice (see --help)\n",
      }

    expect read_file("week/firm.csv") is none
  })
}

table InputFile | path: Str {
  readings      | "readings.csv"
  confusions    | "confusions.csv"
  tariff        | "tariff.csv"
  outages       | "outages.csv"
  decisions     | "decisions.csv"
}

// Changes one byte of a valid file, or truncates the file there.
test "a damaged file is read or refused, and never crashes the program" (
  file: InputFile,
  position: u16,
  new_byte: u8?,
) with scenarios {
  with_tool(() => {
    var bytes = scenarios.read_file_bytes(file.path) else panic("the file is there")
    at = Int(position) % bytes.size
    if new_byte is some(byte) { bytes[at] = byte } else { bytes.truncate(at) }
    write_file(file.path, bytes)

    options = if file == :decisions { "--decisions decisions.csv" } else { "" }
    result = run_command("{inputs} --outages outages.csv --out week {options}")
    expect result.exit_code == 0 or result.stderr.starts_with("pair-stays: {file.path}: ")
  })
}
