test "with nothing to learn from, only a long stay costs points" {
  lengths = Lengths.learn([], 16h)
  expect [1m, 9h, 16h, 961m, 32h, 64h].map(length => lengths.cost(length)) == [0, 0, 0, 25, 28, 31]
}

test "a length costs more the rarer it is" {
  lengths = Lengths.learn(List.filled(990, 9h) + List.filled(90, 4h), 16h)
  expect [9h, 10h, 4h, 1h].map(length => lengths.cost(length)) == [0, 3, 10, 20]
}

test "a few stays teach little" { expect Lengths.learn([9h, 9h, 9h], 16h).cost(2h) == 1 }

test "long stays never become ordinary, and don't make others rare" {
  lengths = Lengths.learn(List.filled(5000, 32h), 16h)
  expect lengths.cost(32h) == 28 and lengths.cost(9h) == 0
}

test "a long stay is skipped, and the others still count, even at the limit" {
  lengths = Lengths.learn([961m] + List.filled(90, 16h), 16h)
  expect lengths.cost(16h) == 0 and lengths.cost(9h) == 10
}

test "rarity costs at most 20 points" {
  expect Lengths.learn(List.filled(100_000, 9h), 16h).cost(1h) == 20
}

test "every count starts from 20" {
  expect Lengths.learn(List.filled(78, 9h), 16h).cost(1h) == 9
  expect Lengths.learn(List.filled(80, 9h), 16h).cost(1h) == 10
}
