// These tests run the real main on a simulated machine.
import server/scenarios { CommandResult, run_command, write_file }

const readings_file = """
  id,time,direction,plate,confidence
  a,2027-01-04T07:30:00Z,entry,AB12CDE,0.97
  b,2027-01-04T17:10:00Z,exit,AB12CDE,0.95
  """

fn with_tool(scene: fn()) {
  scenarios.run(main, autostart: false, files: [("readings.csv", readings_file)], scene)
}

test "the readings are counted" with scenarios {
  with_tool(() => {
    expect run_command("readings.csv") == CommandResult { stdout: "2 readings\n" }
  })
}

test "a file that's wrong or missing is named" with scenarios {
  with_tool(() => {
    write_file("bad.csv", "time\n")
    expect run_command("bad.csv") == CommandResult {
      exit_code: 1,
      stderr: "pair-stays: bad.csv: line 1: there's no column called direction\n",
    }

    expect run_command("x")
      == CommandResult { exit_code: 2, stderr: "pair-stays: x: no such file or folder\n" }
  })
}
