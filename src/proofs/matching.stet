// Why the checks that matching.stet makes of its own searches are enough.
part of matching

spec fn price_of(link: Link, prices: [Int]) -> Int {
  (prices.get(link.left) else 0) + (prices.get(link.right) else 0)
}

spec fn total_price(links: [Link], choice: [Size], prices: [Int]) -> Int {
  choice.sum(index => if links.get(index) is some(link) { price_of(link, prices) } else { 0 })
}

// No price or slack is negative.
spec fn are_high_enough(links: [Link], prices: [Int]) -> Bool {
  (every price in prices { price >= 0 })
    and every link in links { price_of(link, prices) >= link.score }
}

spec fn are_all_paid(links: [Link], choice: [Size], prices: [Int]) -> Bool {
  every node, price in prices {
    price == 0 or any index in choice { has_node(links[index], node) }
  }
}

spec fn cleared(prices: [Int], node: Size) -> [Int] {
  claim result.size == prices.size
  claim result.sum() == prices.sum() - (prices.get(node) else 0)
  claim every other, price in result {
    price == if other == node { 0 } else { prices[other] }
  }

  if node < prices.size { prices.with_item_at(node, 0) } else { prices }
}

// A choice pays each node's price at most once.
proof fn pays_each_price_once(links: [Link], choice: [Size], prices: [Int]) {
  require is_choice(links, choice), every price in prices { price >= 0 }
  claim total_price(links, choice, prices) <= prices.sum()
  claim if are_all_paid(links, choice, prices) {
    total_price(links, choice, prices) == prices.sum()
  }

  if choice.last() is some(last) {
    spec rest = choice[..choice.size - 1]
    spec unpaid = cleared(cleared(prices, links[last].left), links[last].right)
    pays_each_price_once(links, rest, unpaid)
    prove every index in rest {
      price_of(links[index], unpaid) == price_of(links[index], prices)
    }

    prove total_price(links, rest, unpaid) == total_price(links, rest, prices)
    prove if are_all_paid(links, choice, prices) { are_all_paid(links, rest, unpaid) }
  }
}

// A choice scores less than the sum of the prices by at least the slack of each of its links.
proof fn slack_is_lost(links: [Link], choice: [Size], prices: [Int]) {
  require is_choice(links, choice), are_high_enough(links, prices)
  claim total(links, choice) <= prices.sum()
  claim every index in choice {
    total(links, choice) + price_of(links[index], prices) - links[index].score <= prices.sum()
  }

  pays_each_price_once(links, choice, prices)
  slack_adds_up(links, choice, prices)
}

proof fn slack_adds_up(links: [Link], choice: [Size], prices: [Int]) {
  require every index in choice { index < links.size }
  require are_high_enough(links, prices)
  claim total(links, choice) <= total_price(links, choice, prices)
  claim every index in choice {
    total(links, choice) + price_of(links[index], prices) - links[index].score
      <= total_price(links, choice, prices)
  }

  if not choice.is_empty() { slack_adds_up(links, choice[..choice.size - 1], prices) }
}

// The chosen links score the sum of any prices that certify them.
proof fn scores_the_prices(matching: Matching, prices: [Int]) {
  require matching.is_consistent(), matching.is_certified_by(prices)
  claim is_choice(matching.links, matching.choice())
  claim total(matching.links, matching.choice()) == prices.sum()

  spec choice = matching.choice()
  prove is_choice(matching.links, choice)
  prove are_all_paid(matching.links, choice, prices)
  pays_each_price_once(matching.links, choice, prices)
  prove total(matching.links, choice) == total_price(matching.links, choice, prices)
}
