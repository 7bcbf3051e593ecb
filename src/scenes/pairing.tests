// Which stays the command bills, and which it holds for review.
import server/scenarios { run_command, write_file }
import /src/main { inputs, with_tool }
import /src/samples
import ./helpers { columns_of, regular_stays, verdicts }

test "two visits with misread plates between them are billed as two" with scenarios {
  lines = """
    a 1 07:30 entry AB12CDE 0.97
    b 1 17:30 exit  A812CDE 0.60
    c 2 07:30 entry AB1ZCDE 0.55
    d 2 17:30 exit  AB12CDE 0.96
    """
  with_tool(() => {
    expect verdicts(lines)
      == ["2 firm stays, 0 doubtful stays, 0 unmatched readings\n", "firm AB12CDE", "firm AB12CDE"]
    expect columns_of("week/firm.csv", ["fee", "entry_id", "exit_id"]) == ["4.50 a b", "4.50 c d"]
  })
}

test "drop-offs aren't billed as days and nights when the exit's clock is behind" with scenarios {
  lines = """
    a 1 06:59:30 exit  AB12CDE 0.95
    b 1 07:00:00 entry AB12CDE 0.95
    c 1 16:59:30 exit  AB12CDE 0.95
    d 1 17:00:00 entry AB12CDE 0.95
    e 2 06:59:30 exit  AB12CDE 0.95
    f 2 07:00:00 entry AB12CDE 0.95
    """
  with_tool(() => {
    expect verdicts(lines) == [
      "0 firm stays, 2 doubtful stays, 2 unmatched readings\n",
      "proposed seen_between AB12CDE",
      "proposed seen_between AB12CDE",
    ]
  })
}

test "a stay is held by an exit five minutes before it, or an entry five after" with scenarios {
  lines = """
    a 1 06:55:00 exit  AB12CDE 0.95
    b 1 07:00:00 entry AB12CDE 0.95
    c 1 17:00:00 exit  AB12CDE 0.95
    d 1 07:00:00 entry KL34MNP 0.95
    e 1 17:00:00 exit  KL34MNP 0.95
    f 1 17:05:00 entry KL34MNP 0.95
    g 1 06:54:59 exit  WX77YHT 0.95
    h 1 07:00:00 entry WX77YHT 0.95
    i 1 17:00:00 exit  WX77YHT 0.95
    j 1 17:05:01 entry WX77YHT 0.95
    """
  with_tool(() => {
    expect verdicts(lines) == [
      "1 firm stay, 2 doubtful stays, 4 unmatched readings\n",
      "firm WX77YHT",
      "proposed seen_between AB12CDE",
      "proposed seen_between KL34MNP",
    ]
  })
}

test "two visits with partly read plates between them aren't billed as a night" with scenarios {
  lines = """
    a 1 18:00 entry AB12CDE 0.95
    b 1 19:00 exit  AB1???? 0.3
    c 2 07:00 entry ????CDE 0.3
    d 2 09:30 exit  AB12CDE 0.95
    e 1 18:00 entry KL34MNP 0.95
    f 1 20:00 exit  K??4??P 0.3
    g 2 09:30 exit  KL34MNP 0.95
    """
  with_tool(() => {
    expect verdicts(lines) == [
      "0 firm stays, 2 doubtful stays, 3 unmatched readings\n",
      "proposed seen_between AB12CDE",
      "proposed seen_between KL34MNP",
    ]
  })
}

test "a night is billed if no partly read plate during it fits" with scenarios {
  lines = """
    a 1 22:00 entry AB12CDE 0.95
    b 1 22:30 exit  AB????? 0.3
    c 1 23:00 exit  AB1???  0.3
    d 1 23:30 exit  A81???? 0.3
    e 2 05:00 entry -       0.0
    f 2 06:30 exit  AB12CDE 0.95
    g 2 08:00 entry ????CDE 0.3
    """
  with_tool(() => {
    expect verdicts(lines)
      == ["1 firm stay, 0 doubtful stays, 5 unmatched readings\n", "firm AB12CDE"]
  })
}

test "a misread that happens twice doesn't pass for another car" with scenarios {
  lines = """
    w 1 08:00 entry AB12CD  0.70
    x 1 17:00 exit  AB12CDE 0.95
    a 4 18:00 entry AB12CDE 0.95
    b 4 19:00 exit  AB12CD  0.70
    d 5 09:30 exit  AB12CDE 0.95
    """
  with_tool(() => {
    expect verdicts(lines) == [
      "0 firm stays, 2 doubtful stays, 1 unmatched reading\n",
      "proposed close_rival weak_match AB12CDE",
      "rival  ",
      "proposed seen_between AB12CDE",
    ]
  })
}

test "a real car with a similar plate holds nothing when its entry is missed" with scenarios {
  lines = """
    w 1 08:00 entry AB12CDF 0.95
    x 1 17:00 exit  AB12CDF 0.95
    a 4 07:00 entry AB12CDE 0.95
    b 4 12:00 exit  AB12CDF 0.95
    d 4 17:00 exit  AB12CDE 0.95
    """
  with_tool(() => {
    expect verdicts(lines)
      == ["2 firm stays, 0 doubtful stays, 1 unmatched reading\n", "firm AB12CDF", "firm AB12CDE"]
  })
}

test "a car that both gates read twice, with one mistake, isn't billed as two" with scenarios {
  lines = """
    a 1 07:00:00 entry AB12CDE 0.95
    b 1 07:00:02 entry A812CDE 0.7
    c 1 17:00:00 exit  AB12CDE 0.95
    d 1 17:00:02 exit  A812CDE 0.7
    """
  with_tool(() => {
    expect verdicts(lines) == [
      "0 firm stays, 2 doubtful stays, 0 unmatched readings\n",
      "proposed parked_twice AB12CDE",
      "proposed parked_twice A812CDE",
    ]
  })
}

test "similar plates are held if they pass both gates within 60 seconds" with scenarios {
  lines = """
    a 1 07:00:00 entry AB12CDE 0.95
    b 1 07:01:00 entry AB13CDE 0.95
    c 1 17:00:00 exit  AB12CDE 0.95
    d 1 17:01:00 exit  AB13CDE 0.95
    e 1 07:00:00 entry KL34MNP 0.95
    f 1 07:00:02 entry KL37MNP 0.95
    g 1 17:00:00 exit  KL34MNP 0.95
    h 1 17:01:01 exit  KL37MNP 0.95
    """
  with_tool(() => {
    expect verdicts(lines) == [
      "2 firm stays, 2 doubtful stays, 0 unmatched readings\n",
      "firm KL34MNP",
      "firm KL37MNP",
      "proposed parked_twice AB12CDE",
      "proposed parked_twice AB13CDE",
    ]
  })
}

test "an outage that's still going on holds a stay, as does one that has ended" with scenarios {
  lines = """
    a 1 07:00 entry AB12CDE 0.95
    b 1 17:00 exit  AB12CDE 0.95
    c 2 07:00 entry AB12CDE 0.95
    d 2 17:00 exit  AB12CDE 0.95
    e 3 07:00 entry AB12CDE 0.95
    f 3 17:00 exit  AB12CDE 0.95
    """
  with_tool(() => {
    write_file(
      "outages.csv",
      "start,end\n2027-02-01T12:00:00Z,2027-02-01T12:30:00Z\n2027-02-03T12:00:00Z,\n",
    )
    expect verdicts(lines, "--outages outages.csv") == [
      "1 firm stay, 2 doubtful stays, 0 unmatched readings\n",
      "firm AB12CDE",
      "proposed outage AB12CDE",
      "proposed outage AB12CDE",
    ]
  })
}

test "a regular isn't billed for a visitor whose plate was read far better" with scenarios {
  lines =
    regular_stays("KLS0MNP", [2, 3]) + "a 4 07:00 entry KL50MNP 0.99\nb 4 17:00 exit KLS0MNP 0.75"
  with_tool(() => {
    expect verdicts(lines) == [
      "2 firm stays, 1 doubtful stay, 0 unmatched readings\n",
      "firm KLS0MNP",
      "firm KLS0MNP",
      "proposed unsure_plate KLS0MNP",
    ]
  })
}

test "a regular's stay is held by a plate that's 0.15 more confident, and not 0.14" with scenarios {
  lines = regular_stays("KLS0MNP", [2, 3]) + regular_stays("AB12CDE", [2, 3]) + """
    a 4 07:00 entry KL50MNP 0.90
    b 4 17:00 exit  KLS0MNP 0.75
    c 4 07:30 entry AB12CDE 0.75
    d 4 17:30 exit  A812CDE 0.89
    """
  with_tool(() => {
    found = verdicts(lines)
    expect found[0] == "5 firm stays, 1 doubtful stay, 0 unmatched readings\n"
    expect found[5..] == ["firm AB12CDE", "proposed unsure_plate KLS0MNP"]
  })
}

test "the limit on long stays can be moved" with scenarios {
  with_tool(() => {
    expect run_command("{inputs} --out a").stdout.starts_with("2 firm stays, 0 doubtful")
    expect run_command("{inputs} --out b --long-stay 9h").stdout
      .starts_with("0 firm stays, 2 doubt")
    expect run_command("{inputs} --out c --long-stay 0s").exit_code == 2
  })
}

test "a raised limit bills a stay of just that length, and not one a second longer" with scenarios {
  lines = """
    a 1 07:00:00 entry AB12CDE 0.95
    b 2 13:00:00 exit  AB12CDE 0.95
    c 1 08:00:00 entry KL34MNP 0.95
    d 2 14:00:01 exit  KL34MNP 0.95
    """
  with_tool(() => {
    expect verdicts(lines, "--long-stay 30h") == [
      "1 firm stay, 1 doubtful stay, 0 unmatched readings\n",
      "firm AB12CDE",
      "proposed long_stay KL34MNP",
    ]
    expect columns_of("week/firm.csv", ["fee", "entry_id", "exit_id"]) == ["12.50 a b"]
  })
}

test "by default, a stay of 16 hours is billed, and one a second longer isn't" with scenarios {
  with_tool(() => {
    text = samples.readings_csv("a 1 07:00 entry AB12CDE 1\nb 1 23:00 exit AB12CDE 1")
    write_file("readings.csv", text)
    expect run_command("{inputs} --out a").stdout.starts_with("1 firm stay, 0 doubtful")
    write_file("readings.csv", text.replace("23:00:00", "23:00:01"))
    expect run_command("{inputs} --out b").stdout.starts_with("0 firm stays, 1 doubtful")
  })
}
