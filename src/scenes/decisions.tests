// What the command does with the reviewers' decisions, and which it refuses.
import server/scenarios { CommandResult, read_file, run_command, write_file }
import /src/main { inputs, with_tool }
import /src/samples
import ./helpers { columns_of, decided_fees, expect_refusal, pair_header, regular_stays, verdicts }

const decided_header = "decision,plate,fee,minutes,{pair_header}"
const discarded_header = "id,time,plate,confidence,direction"

const two_days = """
  a 1 07:12 entry AB12CDE 0.97
  b 1 07:25 entry KL50MNP 0.78
  c 1 07:40 entry KLS0MNP 0.91
  d 1 08:05 entry WX77YHT 0.96
  e 1 17:31 exit  A812CDE 0.58
  f 1 17:50 exit  KL?0MNP 0.62
  g 2 09:30 entry RT33UVE 0.99
  h 2 17:45 exit  WX77YHT 0.94
  i 2 21:15 exit  RT33UVE 0.98
  """

const overlapping_visits = """
  a 1 07:00:00 entry AB12CDE 0.95
  b 1 12:00:00 exit  AB12CDE 0.95
  c 1 11:59:59 entry -       0.0
  d 1 17:00:00 exit  -       0.0
  """

// One of the program's own files, with a decision added to each row.
fn with_decisions(path: Str, column: [Str]) -> Text {
  text = read_file(path) else panic("the file was written")
  lines = text.lines()
  expect lines.size == 1 + column.size
  "{lines[0]},decision\n"
    + List.filled_by(column.size, at => "{lines[1 + at]},{column[at]}\n").join("")
}

test "decided stays and discarded readings are in two more files, and no other" with scenarios {
  with_tool(() => {
    expect run_command("{inputs} --decisions decisions.csv --out week") == CommandResult {
      stdout: "1 firm stay, 0 doubtful stays, 0 unmatched readings\n"
        + "Decisions: 1 billed, 0 waived, 0 rejected, 0 corrected, 1 discarded\n",
    }

    expect read_file("week/decided.csv")
      == "{decided_header}\n"
        + "bill,AB12CDE,4.50,600,"
        + "a,2027-02-01T07:30:00Z,AB12CDE,0.97,b,2027-02-01T17:30:00Z,A812CDE,0.60\n"
    expect read_file("week/discarded.csv")
      == "{discarded_header}\ne,2027-02-02T18:00:00Z,XY99XYX,0.90,exit\n"
    expect columns_of("week/firm.csv", ["entry_id", "exit_id"]) == ["c d"]
    expect columns_of("week/unmatched.csv", ["id"]).is_empty()
  })
}

test "the two files and the second line are there even if nothing was decided" with scenarios {
  with_tool(() => {
    write_file("decisions.csv", "decision\n")
    expect run_command("{inputs} --decisions decisions.csv --out week").stdout
      == "2 firm stays, 0 doubtful stays, 1 unmatched reading\n"
        + "Decisions: 0 billed, 0 waived, 0 rejected, 0 corrected, 0 discarded\n"
    expect read_file("week/decided.csv") == "{decided_header}\n"
    expect read_file("week/discarded.csv") == "{discarded_header}\n"
  })
}

test "review.csv is handed back, to bill a rival and a long stay and waive one" with scenarios {
  with_tool(() => {
    write_file("readings.csv", samples.readings_csv(two_days))
    write_file("outages.csv", "start,end\n2027-02-02T19:30:00Z,2027-02-02T20:10:00Z\n")
    expect run_command("{inputs} --outages outages.csv --out first").exit_code == 0
    reviewed = with_decisions("first/review.csv", ["", "bill", "BILL", "waive"])
    write_file("reviewed.csv", reviewed.replace("rival,,,", "rival,,kl50 mnp,"))
    expect verdicts(two_days, "--outages outages.csv --decisions reviewed.csv") == [
      "1 firm stay, 0 doubtful stays, 1 unmatched reading\n"
        + "Decisions: 2 billed, 1 waived, 0 rejected, 0 corrected, 0 discarded\n",
      "firm AB12CDE",
    ]
    expect decided_fees() == ["bill KL50MNP 4.50", "bill WX77YHT 12.50", "waive RT33UVE 0.00"]
  })
}

test "a rejected stay gives way to its rival, or leaves its readings unmatched" with scenarios {
  with_tool(() => {
    write_file("decisions.csv", "decision,entry_id,exit_id\nreject,c,f\nreject,d,h\n")
    expect verdicts(two_days, "--decisions decisions.csv") == [
      "2 firm stays, 1 doubtful stay, 3 unmatched readings\n"
        + "Decisions: 0 billed, 0 waived, 2 rejected, 0 corrected, 0 discarded\n",
      "firm AB12CDE",
      "firm RT33UVE",
      "proposed seen_between KL50MNP",
    ]
  })
}

test "unmatched.csv is handed back with corrections, beside a second file" with scenarios {
  lines = """
    a 1 07:00:00 entry AB12CDE 0.95
    b 1 17:00:00 exit  -       0.0
    c 1 07:30:00 entry KL34MNP 0.95
    d 1 07:30:04 entry KL34MNP 0.9
    e 1 17:30:00 exit  KL34MNP 0.95
    f 2 08:00:00 entry WX77YHT 0.95
    g 2 18:00:00 exit  W?????? 0.2
    h 2 19:00:00 exit  -       0.0
    """
  with_tool(() => {
    write_file("readings.csv", samples.readings_csv(lines))
    expect run_command("{inputs} --outages outages.csv --out first").exit_code == 0
    photos = with_decisions("first/unmatched.csv", ["", "", "correct", "", "correct", ""])
    write_file(
      "photos.csv",
      photos.replace("17:00:00Z,", "17:00:00Z,AB12 CDE").replace("W??????", "WX77YHT"),
    )
    write_file("discards.csv", "decision,id\ndiscard,d\n")
    options = "--outages outages.csv --decisions photos.csv --decisions discards.csv"
    expect verdicts(lines, options) == [
      "2 firm stays, 1 doubtful stay, 1 unmatched reading\n"
        + "Decisions: 0 billed, 0 waived, 0 rejected, 2 corrected, 1 discarded\n",
      "firm AB12CDE",
      "firm KL34MNP",
      "proposed outage WX77YHT",
    ]
  })
}

test "decided stays hold others by the plates in their rows, and by their readings" with scenarios {
  lines = """
    a 1 07:00 entry AB12CDE 0.95
    b 1 17:00 exit  AB12CDE 0.95
    c 1 09:00 entry -       0.0
    d 1 10:00 exit  -       0.0
    e 1 07:10 entry KL34MNP 0.95
    f 1 17:10 exit  KL34MNP 0.95
    g 1 08:00 entry KL34MNR 0.95
    h 1 12:00 exit  KL34MNP 0.3
    i 1 07:20 entry WX77YHT 0.95
    j 1 17:20 exit  WX77YHT 0.95
    k 1 11:00 entry WX7???? 0.3
    l 1 13:00 exit  -       0.0
    m 1 13:00 entry -       0.0
    n 1 15:00 exit  -       0.0
    """
  bills = "bill c d AB12CDE\nbill g h KL34MNR\nbill k l WX70PQA\nbill m n WX70PQA"
  with_tool(() => {
    write_file("decisions.csv", samples.decisions_csv(bills))
    expect verdicts(lines, "--decisions decisions.csv") == [
      "1 firm stay, 2 doubtful stays, 0 unmatched readings\n"
        + "Decisions: 4 billed, 0 waived, 0 rejected, 0 corrected, 0 discarded\n",
      "firm WX77YHT",
      "proposed parked_twice AB12CDE",
      "proposed seen_between KL34MNP",
    ]
  })
}

test "a waiver holds a stay that it overlaps only if its row has the plate" with scenarios {
  lines = """
    a 1 07:00 entry AB12CDE 0.95
    b 1 17:00 exit  AB12CDE 0.95
    c 1 09:00 entry -       0.00
    d 1 10:00 exit  -       0.00
    e 2 07:00 entry AB12CDE 0.95
    f 2 17:00 exit  AB12CDE 0.95
    g 2 09:00 entry -       0.00
    h 2 10:00 exit  -       0.00
    """
  with_tool(() => {
    write_file("decisions.csv", samples.decisions_csv("waive c d AB12CDE\nwaive g h"))
    expect verdicts(lines, "--decisions decisions.csv") == [
      "1 firm stay, 1 doubtful stay, 0 unmatched readings\n"
        + "Decisions: 0 billed, 2 waived, 0 rejected, 0 corrected, 0 discarded\n",
      "firm AB12CDE",
      "proposed parked_twice AB12CDE",
    ]
    expect columns_of("week/firm.csv", ["entry_id", "exit_id"]) == ["e f"]
  })
}

test "a regular isn't billed for a stay whose entry was corrected to a rare plate" with scenarios {
  (confidence, counts, verdict) = each(
    ("0.90", "4 firm stays, 1 doubtful stay", "proposed unsure_plate A812CDE"),
    ("0.80", "5 firm stays, 0 doubtful stays", "firm A812CDE"),
  )
  lines = regular_stays("AB12CDE", [1, 2, 3, 4])
    + "a 5 07:00 entry A?12CDE 0.50\nb 5 17:00 exit AB12CDE {confidence}"
  with_tool(() => {
    write_file("decisions.csv", samples.decisions_csv("correct a A812CDE"))
    expect verdicts(lines, "--decisions decisions.csv") == [
      "{counts}, 0 unmatched readings\n"
        + "Decisions: 0 billed, 0 waived, 0 rejected, 1 corrected, 0 discarded\n",
      "firm AB12CDE",
      "firm AB12CDE",
      "firm AB12CDE",
      "firm AB12CDE",
      verdict,
    ]
  })
}

test "a visit that's waived with no plate isn't billed by its other readings" with scenarios {
  lines = """
    a 1 07:00:00 entry AB12CDE 0.90
    b 1 07:00:02 entry A812CDE 0.90
    c 1 17:00:00 exit  AB12CDE 0.90
    d 1 17:00:02 exit  A812CDE 0.90
    """
  with_tool(() => {
    write_file("decisions.csv", samples.decisions_csv("waive a c"))
    expect verdicts(lines, "--decisions decisions.csv") == [
      "0 firm stays, 1 doubtful stay, 0 unmatched readings\n"
        + "Decisions: 0 billed, 1 waived, 0 rejected, 0 corrected, 0 discarded\n",
      "proposed parked_twice A812CDE",
    ]
  })
}

test "two cars that pass together unread aren't doubles once they're corrected" with scenarios {
  lines = "a 1 07:00 entry - 0\nb 1 07:00 entry - 0\nc 1 17:00 exit - 0\nd 1 17:00 exit - 0"
  rows = "correct a AB12CDE\ncorrect c AB12CDE\n"
    + each("correct b XY99XYX\ncorrect d XY99XYX", "waive b d")
  with_tool(() => {
    write_file("decisions.csv", samples.decisions_csv(rows))
    found = verdicts(lines, "--decisions decisions.csv")
    expect found[1] == "firm AB12CDE" and found[0].contains("0 doubtful stays")
  })
}

test "two bills of one plate that overlap by a second refuse the run" with scenarios {
  with_tool(() => {
    write_file("readings.csv", samples.readings_csv(overlapping_visits))
    write_file("bills.csv", samples.decisions_csv("bill a b AB12CDE\nbill c d ab12-cde"))
    expect_refusal(
      "--decisions bills.csv",
      "bills.csv: line 3: AB12CDE was already billed for some of this time on line 2 of bills.csv",
    )
  })
}

test "if two files clash, the later is named" with scenarios {
  with_tool(() => {
    write_file("readings.csv", samples.readings_csv(overlapping_visits))
    write_file("first.csv", "decision,entry_id,exit_id\nwaive,a,b\n")
    write_file("second.csv", "decision,id\ndiscard,b\n")
    (earlier, later) = each(("first.csv", "second.csv"), ("second.csv", "first.csv"))
    expect_refusal(
      "--decisions {earlier} --decisions {later}",
      "{later}: line 2: b was already billed, waived or discarded on line 2 of {earlier}",
    )
  })
}

test "an exit at the instant of its entry can't be billed" with scenarios {
  with_tool(() => {
    lines = "a 1 07:00 entry AB12CDE 0.95\nb 1 07:00 exit AB12CDE 0.95"
    write_file("readings.csv", samples.readings_csv(lines))
    write_file("bills.csv", samples.decisions_csv("bill a b AB12CDE"))
    expect_refusal(
      "--decisions bills.csv",
      "bills.csv: line 2: b isn't an exit that's later than a",
    )
  })
}

test "with decisions, the readings need ids, even if either file has no rows" with scenarios {
  rows = "2027-01-04T07:00:00Z,entry,AB12CDE,0.95\n2027-01-04T17:00:00Z,exit,AB12CDE,0.95\n"
  with_tool(() => {
    write_file("readings.csv", "time,direction,plate,confidence\n{each(rows, "")}")
    write_file("bills.csv", samples.decisions_csv(each("bill 2 3 AB12CDE", "")))
    expect_refusal("--decisions bills.csv", "readings.csv: line 1: there's no column called id")
  })
}
