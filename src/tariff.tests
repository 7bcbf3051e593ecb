const header = "up_to_minutes,fee\n"

fn problem_with(rows: Str) -> Text {
  _ = parse(header + rows) catch e { return e.message }
  "none"
}

test "a band includes its last minute, and the bands start again after the last one" {
  tariff = parse(header + "15,0\n120,2\n720,4.50\n1440,8\n")
  expect [1, 15, 16, 120, 121, 1440, 1455, 1456, 2880, 3001].map(minutes => "{tariff.fee(minutes)}")
    == ["0.00", "0.00", "2.00", "2.00", "4.50", "8.00", "8.00", "10.00", "16.00", "20.50"]
}

test "a single band is a rate for each period that has begun" {
  tariff = parse(header + "60,1.20\n")
  expect tariff.fee(60) == 1.20 and tariff.fee(61) == 2.40 and tariff.fee(600) == 12.00
}

test "a minute that has begun counts" {
  expect [1us, 60s, 61s, 2h].map(started_minutes) == [1, 1, 2, 120]
}

test "the dearest tariff can price ten thousand years" {
  expect parse(header + "1,1000000\n").fee(5_300_000_000) == 5_300_000_000_000_000
}

test "a band may cost the same as the one above it, and last a billion minutes" {
  expect parse(header + "60,2\n1000000000,2\n").fee(1_000_000_000) == 2
}

test "a tariff that makes no sense is refused" {
  expect problem_with("") == "line 1: the tariff has no bands"
  expect problem_with(each("0,1", "1.5,1", "1000000001,1")).starts_with("line 2: up_to_minutes")
  expect problem_with(each("60,-1", "60,1.005", "60,$2", "60,1000001")).starts_with("line 2: fee")
  expect problem_with(each("60,2\n60,3", "60,2\n30,3", "60,2\n90,1"))
    == "line 3: a band must be longer than the one above it, and cost no less"
}
