// What the command does with --repeat-window.
import server/scenarios { CommandResult, read_file, run_command, write_file }
import /src/main { inputs, with_tool }
import /src/samples
import ./helpers { columns_of, regular_stays, repeats_listed, verdicts }

const repeats_header = "id,time,plate,confidence,direction,kept_id"

const read_twice = """
  a 1 07:12:00 entry AB12CDE  0.81
  b 1 07:12:08 entry AB12-CDE 0.97
  c 1 07:30:00 entry KL34MNP  0.95
  d 1 17:31:00 exit  AB12CDE  0.88
  e 1 17:31:05 exit  AB12CDE  0.96
  f 1 17:31:19 exit  AB12CDE  0.90
  g 1 17:50:00 exit  KL34MNP  0.93
  """

// AB12CDE is a regular, and the photo shows that this is another car.
const visitor_read_twice = """
  a 5 07:00:00 entry A812CDE 1.00
  b 5 07:00:05 entry A?12CDE 0.50
  c 5 17:00:00 exit  AB12CDE 0.90
  """

test "repeats are set aside in a file of their own, and the visit is billed" with scenarios {
  with_tool(() => {
    expect verdicts(read_twice, "--repeat-window 30s") == [
      "2 firm stays, 0 doubtful stays, 0 unmatched readings\nRepeats: 3 set aside\n",
      "firm AB12CDE",
      "firm KL34MNP",
    ]
    expect columns_of("week/firm.csv", ["fee", "entry_id", "exit_id"]) == ["4.50 b e", "4.50 c g"]
    expect read_file("week/repeats.csv")
      == "{repeats_header}\n"
        + "a,2027-02-01T07:12:00Z,AB12CDE,0.81,entry,b\n"
        + "d,2027-02-01T17:31:00Z,AB12CDE,0.88,exit,e\n"
        + "f,2027-02-01T17:31:19Z,AB12CDE,0.90,exit,e\n"
  })
}

test "without a window, a visit that's read twice goes to review" with scenarios {
  with_tool(() => {
    expect verdicts(read_twice)[0] == "1 firm stay, 2 doubtful stays, 1 unmatched reading\n"
    expect read_file("week/repeats.csv") is none
  })
}

test "the window is more than 0, and at most 60 seconds" with scenarios {
  with_tool(() => {
    window = each("0s", "61s", "60001ms", "1h")
    expect run_command("{inputs} --repeat-window {window} --out week") == CommandResult {
      exit_code: 2,
      stderr: "pair-stays: --repeat-window must be more than 0 and at most 60 seconds"
        + " (see --help)\n",
    }

    expect read_file("week/firm.csv") is none
    expect run_command("{inputs} --repeat-window {each("1ms", "60s")} --out week").exit_code == 0
  })
}

test "the next reading after a passage's window begins another" with scenarios {
  lines = """
    a 1 07:00:00 entry AB12CDE 0.95
    b 1 07:00:30 entry AB12CDE 0.90
    c 1 07:10:00 entry KL34MNP 0.90
    d 1 07:10:20 entry KL34MNP 0.95
    e 1 07:10:31 entry KL34MNP 0.90
    f 1 17:00:00 exit  AB12CDE 0.95
    g 1 17:10:00 exit  KL34MNP 0.95
    """
  with_tool(() => {
    expect verdicts(lines, "--repeat-window 30s")[0]
      == "1 firm stay, 1 doubtful stay, 1 unmatched reading\nRepeats: 2 set aside\n"
    expect repeats_listed() == ["b a", "c d"]
  })
}

test "repeats.csv and the last line are there even if nothing is a repeat" with scenarios {
  lines = """
    a 1 07:00:00 entry -       0.00
    b 1 07:00:05 entry -       0.00
    c 1 07:10:00 entry KL3?MNP 0.60
    d 1 07:10:05 entry KL3?MNP 0.55
    e 1 07:20:00 entry AB12CDE 0.95
    f 1 07:20:05 entry A812CDE 0.60
    g 1 07:30:00 entry WX77YHT 0.95
    h 1 07:30:40 exit  WX77YHT 0.95
    """
  with_tool(() => {
    expect verdicts(lines, "--repeat-window 1m")[0]
      == "1 firm stay, 0 doubtful stays, 6 unmatched readings\nRepeats: 0 set aside\n"
    expect read_file("week/repeats.csv") == "{repeats_header}\n"
  })
}

test "a stay is judged by the confidence and time of the readings that are kept" with scenarios {
  lines = """
    a 1 06:50:00 entry AB12CDE 0.30
    b 1 06:50:10 entry AB12CDE 0.95
    c 1 07:00:00 entry KL34MNP 0.90
    d 1 07:00:10 entry KL34MNP 0.90
    e 1 17:00:00 exit  AB12CDE 0.40
    f 1 23:00:05 exit  KL34MNP 0.95
    """
  with_tool(() => {
    expect verdicts(lines, "--repeat-window 30s") == [
      "1 firm stay, 1 doubtful stay, 0 unmatched readings\nRepeats: 2 set aside\n",
      "firm AB12CDE",
      "proposed long_stay KL34MNP",
    ]
    expect columns_of("week/review.csv", ["entry_id", "exit_id"]) == ["c f"]
  })
}

test "passages are of the readings as corrected, and without the discarded" with scenarios {
  lines = """
    a 1 07:00:00 entry AB12CDE 0.90
    b 1 07:00:06 entry A812CDE 0.60
    c 1 07:10:00 entry KL34MNP 0.99
    d 1 07:10:04 entry KL34MNP 0.85
    e 1 17:00:00 exit  AB12CDE 0.95
    f 1 17:10:00 exit  KL34MNP 0.95
    """
  with_tool(() => {
    write_file("decisions.csv", samples.decisions_csv("correct b AB12CDE\ndiscard c"))
    expect verdicts(lines, "--decisions decisions.csv --repeat-window 30s")[0]
      == "2 firm stays, 0 doubtful stays, 0 unmatched readings\n"
        + "Decisions: 0 billed, 0 waived, 0 rejected, 1 corrected, 1 discarded\n"
        + "Repeats: 1 set aside\n"
    expect repeats_listed() == ["a b"]
  })
}

test "a visit that was waived by its less confident readings isn't billed" with scenarios {
  with_tool(() => {
    write_file("decisions.csv", samples.decisions_csv("waive a f\nreject b e"))
    expect verdicts(read_twice, "--decisions decisions.csv --repeat-window 30s") == [
      "1 firm stay, 0 doubtful stays, 0 unmatched readings\n"
        + "Decisions: 0 billed, 1 waived, 1 rejected, 0 corrected, 0 discarded\n"
        + "Repeats: 3 set aside\n",
      "firm KL34MNP",
    ]
    expect columns_of("week/decided.csv", ["entry_id", "exit_id"]) == ["a f"]
    expect repeats_listed() == ["b a", "d f", "e f"]
  })
}

test "a visit that was billed by its less confident readings is billed once" with scenarios {
  lines = """
    a 1 07:00:00 entry AB12CDE 0.70
    b 1 07:00:05 entry AB12CDE 0.95
    c 1 17:00:00 exit  AB12CDE 0.95
    d 1 17:00:05 exit  AB12CDE 0.70
    """
  with_tool(() => {
    write_file("decisions.csv", samples.decisions_csv("bill a d AB12CDE"))
    expect verdicts(lines, "--decisions decisions.csv --repeat-window 30s") == [
      "0 firm stays, 0 doubtful stays, 0 unmatched readings\n"
        + "Decisions: 1 billed, 0 waived, 0 rejected, 0 corrected, 0 discarded\n"
        + "Repeats: 2 set aside\n",
    ]
    expect columns_of("week/decided.csv", ["fee", "entry_id", "exit_id"]) == ["4.50 a d"]
    expect repeats_listed() == ["b a", "c d"]
  })
}

test "a correction that loses a tie is a repeat, and counts for nothing" with scenarios {
  lines = regular_stays("AB12CDE", [1, 2, 3, 4]) + visitor_read_twice
  with_tool(() => {
    write_file("decisions.csv", samples.decisions_csv("correct b A812CDE"))
    expect verdicts(lines, "--decisions decisions.csv --repeat-window 30s")[0]
      == "5 firm stays, 0 doubtful stays, 0 unmatched readings\n"
        + "Decisions: 0 billed, 0 waived, 0 rejected, 1 corrected, 0 discarded\n"
        + "Repeats: 1 set aside\n"
    expect columns_of("week/firm.csv", ["plate", "entry_id", "exit_id"])[4] == "AB12CDE a c"
    expect repeats_listed() == ["b a"]
  })
}

test "correcting the kept reading as well, or billing the stay, spares the regular" with scenarios {
  lines = regular_stays("AB12CDE", [1, 2, 3, 4]) + visitor_read_twice
  row = each("correct a A812CDE", "bill a c A812CDE")
  with_tool(() => {
    write_file("decisions.csv", samples.decisions_csv("correct b A812CDE\n{row}"))
    found = verdicts(lines, "--decisions decisions.csv --repeat-window 30s")
    expect found.count(verdict => verdict == "firm AB12CDE") == 4
  })
}

test "a car that turns round within the window can lose its second entry" with scenarios {
  lines = """
    a 1 07:00:00 entry AB12CDE 0.95
    b 1 07:00:20 exit  AB12CDE 0.95
    c 1 07:00:50 entry AB12CDE 0.80
    d 1 17:00:00 exit  AB12CDE 0.95
    """
  with_tool(() => {
    expect verdicts(lines, "--repeat-window 60s")[0]
      == "1 firm stay, 0 doubtful stays, 1 unmatched reading\nRepeats: 1 set aside\n"
    expect columns_of("week/firm.csv", ["fee", "entry_id", "exit_id"]) == ["0.00 a b"]
    expect repeats_listed() == ["c a"] and columns_of("week/unmatched.csv", ["id"]) == ["d"]
  })
}

test "a visit isn't billed twice when its kept readings are corrected" with scenarios {
  lines = """
    a 1 07:00:00 entry AB12CDE 0.80
    b 1 07:00:05 entry AB12CDE 0.90
    c 1 17:00:00 exit  AB12CDE 0.90
    d 1 17:00:05 exit  AB12CDE 0.80
    """
  with_tool(() => {
    write_file("decisions.csv", samples.decisions_csv("correct b AB72CDF\ncorrect c AB72CDF"))
    expect verdicts(lines, "--decisions decisions.csv --repeat-window 30s") == [
      "0 firm stays, 2 doubtful stays, 0 unmatched readings\n"
        + "Decisions: 0 billed, 0 waived, 0 rejected, 2 corrected, 0 discarded\n"
        + "Repeats: 0 set aside\n",
      "proposed parked_twice AB12CDE",
      "proposed parked_twice AB72CDF",
    ]
  })
}
