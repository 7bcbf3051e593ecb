test "with nothing to learn from, only a long stay costs points" {
  lengths = Lengths.learn([], 16h)
  expect [1m, 9h, 16h, 961m, 32h, 64h].map(length => lengths.cost(length)) == [0, 0, 0, 25, 28, 31]
}

test "a length costs more the rarer it is" {
  lengths = Lengths.learn(List.filled(990, 9h) + List.filled(90, 4h), 16h)
  expect [9h, 10h, 4h, 1h].map(length => lengths.cost(length)) == [0, 3, 10, 20]
}

test "a few stays teach little" { expect Lengths.learn([9h, 9h, 9h], 16h).cost(2h) == 1 }

test "long stays never become ordinary, and don't make others rare" {
  lengths = Lengths.learn(List.filled(5000, 32h), 16h)
  expect lengths.cost(32h) == 28 and lengths.cost(9h) == 0
}
