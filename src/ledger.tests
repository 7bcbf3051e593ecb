import ./samples

const lines = """
  a 1 08:00 entry AB12CDE 1
  b 1 09:00 entry AB12CDE 1
  c 1 17:00 exit  AB12CDE 1
  """

fn judged(rules: Rules, rivals: [Pair] = [], doubts: [Doubt] = []) -> Ledger {
  proposal = Proposal { pair: Pair { entry: 0, exit: 2 }, score: 60, plate: "AB12CDE", doubts }
  judge_all(samples.readings_of(lines), [proposal], rivals, rules)
}

test "a stay with nothing against it is firm, and what's left over is unmatched" {
  ledger = judged(samples.rules(long_stay: 9h))
  expect ledger.stays.map(stay => (stay.is_firm(), stay.minutes, "{stay.fee}"))
    == [(true, 540, "4.50")]
  expect ledger.unmatched == [1]
}

test "each doubt is recorded" {
  expect judged(samples.rules(["1 12:00 12:05"])).stays[0].doubts == [:outage]
  expect judged(samples.rules(), [Pair { entry: 1, exit: 2 }]).stays[0].doubts == [:close_rival]
  expect judged(samples.rules(long_stay: 539m)).stays[0].doubts == [:long_stay]
  expect judged(samples.rules(), doubts: [:weak_match]).stays[0].doubts == [:weak_match]
}
