// The output folder appears whole or not at all, and replaces nothing.
import server/scenarios {
  CommandResult, check_all_or_nothing, check_concurrent, read_file, run_command, write_file,
}
import /src/main { inputs, with_tool }

test "an earlier report isn't overwritten" with scenarios {
  with_tool(() => {
    write_file("week/review.csv", "my notes")
    expect run_command("{inputs} --out week") == CommandResult {
      exit_code: 3,
      stderr: "pair-stays: can't create week: it already exists\n",
    }

    expect read_file("week/review.csv") == "my notes" and read_file("week/firm.csv") is none
  })
}

test "whatever fails, there are three files or none" with scenarios {
  with_tool(() => check_all_or_nothing("{inputs} --out week"))
}

test "whatever fails with decisions, there are five files or none" with scenarios {
  with_tool(() => check_all_or_nothing("{inputs} --decisions decisions.csv --out week"))
}

test "whatever fails with a window, there are four files or none" with scenarios {
  with_tool(() => check_all_or_nothing("{inputs} --repeat-window 30s --out week"))
}

test "two runs into one folder don't mix their files" with scenarios {
  with_tool(() => {
    check_concurrent("{inputs} --out week", "{inputs} --out week --long-stay 1h", busy: ["busy"])
  })
}
