// Why the checks that matching.stet makes of its own searches are enough.
part of matching

spec fn price_of(link: Link, prices: [Int]) -> Int {
  (prices.get(link.left) else 0) + (prices.get(link.right) else 0)
}

spec fn slack_of(link: Link, prices: [Int]) -> Int { price_of(link, prices) - link.score }

spec fn total_price(links: [Link], choice: [Size], prices: [Int]) -> Int {
  choice.sum(index => if links.get(index) is some(link) { price_of(link, prices) } else { 0 })
}

// No price or slack is negative.
spec fn are_high_enough(links: [Link], prices: [Int]) -> Bool {
  (every price in prices { price >= 0 })
    and every link in links { price_of(link, prices) >= link.score }
}

spec fn are_all_paid(links: [Link], choice: [Size], prices: [Int]) -> Bool {
  every node, price in prices {
    price == 0 or any index in choice { has_node(links[index], node) }
  }
}

spec fn cleared(prices: [Int], node: Size) -> [Int] {
  claim result.size == prices.size
  claim result.sum() == prices.sum() - (prices.get(node) else 0)
  claim every other, price in result {
    price == if other == node { 0 } else { prices[other] }
  }

  if node < prices.size { prices.with_item_at(node, 0) } else { prices }
}

// A choice pays each node's price at most once.
proof fn pays_each_price_once(links: [Link], choice: [Size], prices: [Int]) {
  require is_choice(links, choice), every price in prices { price >= 0 }
  claim total_price(links, choice, prices) <= prices.sum()
  claim if are_all_paid(links, choice, prices) {
    total_price(links, choice, prices) == prices.sum()
  }

  if choice.last() is some(last) {
    spec rest = choice[..choice.size - 1]
    spec unpaid = cleared(cleared(prices, links[last].left), links[last].right)
    pays_each_price_once(links, rest, unpaid)
    prove every index in rest {
      price_of(links[index], unpaid) == price_of(links[index], prices)
    }
  }
}

// A choice scores less than the sum of the prices by at least the slack of each of its links.
proof fn slack_is_lost(links: [Link], choice: [Size], prices: [Int]) {
  require is_choice(links, choice), are_high_enough(links, prices)
  claim total(links, choice) <= prices.sum()
  claim every index in choice {
    total(links, choice) + slack_of(links[index], prices) <= prices.sum()
  }

  pays_each_price_once(links, choice, prices)
}

// The chosen links score the sum of any prices that certify them.
proof fn scores_the_prices(matching: Matching, prices: [Int]) {
  require matching.is_consistent(), matching.is_certified_by(prices)
  claim is_choice(matching.links, matching.choice())
  claim total(matching.links, matching.choice()) == prices.sum()

  spec choice = matching.choice()
  prove is_choice(matching.links, choice)
  prove are_all_paid(matching.links, choice, prices)
  pays_each_price_once(matching.links, choice, prices)
}

proof fn slack_rules_out(matching: Matching, prices: [Int], index: Size, margin: Int) {
  require matching.is_consistent(), matching.is_certified_by(prices), index < matching.links.size
  claim if slack_of(matching.links[index], prices) > margin { matching.is_ruled_out(index, margin) }

  scores_the_prices(matching, prices)
  prove every other: List<Size> {
    if is_choice(matching.links, other) and other.has(index) {
      total(matching.links, other) + slack_of(matching.links[index], prices) <= prices.sum()
    }
  } by {
    slack_is_lost(matching.links, other, prices)
  }
}

spec fn Matching.holder_of(self, link: Link) -> Size {
  if @chosen_at[link.right] is some(held) { @links[held].left } else { @prices.size }
}

spec fn Matching.partners_price(self, left: Size) -> Int {
  if @chosen_at[left] is some(held) { @prices[@links[held].right] } else { 0 }
}

// No move reaches a node for less than `losses` says.
spec fn Matching.has_no_shortcut(self, losses: Losses) -> Bool {
  every link in @links {
    losses.at(@holder_of(link)) <= losses.at(link.left) + slack_of(link, @prices)
      and losses.at(@sink()) <= losses.at(link.left) + @prices[link.left]
  }
}

spec fn Matching.is_at_most_vacating(self, to_free: Losses) -> Bool {
  every link in @links { to_free.at(link.left) <= @partners_price(link.left) }
}

// How much of a chosen link's price can move from its right end to its left one.
spec fn Matching.shift(self, to_reach: Losses, to_free: Losses, left: Size) -> Int {
  min(to_reach.at(left) - to_reach.at(@sink()), to_free.at(left))
}

spec fn Matching.shifted_price(self, to_reach: Losses, to_free: Losses, node: Size) -> Int {
  held = @chosen_at[node] else return 0
  shift = @shift(to_reach, to_free, @links[held].left)
  if node == @links[held].left { @prices[node] + shift } else { @prices[node] - shift }
}

// The two searches give other prices that certify the same links. Under those, the link's slack is
// at least the shortfall that `rivals` works out.
proof fn falls_short(
  matching: Matching,
  to_reach: Losses,
  to_free: Losses,
  index: Size,
  margin: Int,
) {
  require matching.is_certified(), index < matching.links.size
  require matching.has_no_shortcut(to_reach), matching.has_no_shortcut(to_free)
  require matching.is_at_most_vacating(to_free)
  require to_reach.at(matching.holder_of(matching.links[index])) == 0

  spec link = matching.links[index]
  spec upset = min(to_reach.at(link.left), to_reach.at(matching.sink()) + to_free.at(link.left))
  claim if slack_of(link, matching.prices) + upset > margin { matching.is_ruled_out(index, margin) }

  spec shifted =
    range_list(0, matching.prices.size).map(node => matching.shifted_price(to_reach, to_free, node))
  prove every node, price in shifted { price == matching.shifted_price(to_reach, to_free, node) }
  prove every other in matching.links {
    shifted[other.left]
      == matching.prices[other.left] + matching.shift(to_reach, to_free, other.left)
  }

  prove every other in matching.links {
    shifted[other.right]
      == matching.prices[other.right] - matching.shift(to_reach, to_free, matching.holder_of(other))
  }

  prove every price in shifted { price >= 0 }

  // No slack goes negative, because neither search has a shortcut.
  prove matching.is_certified_by(shifted)

  // The link's right end rises by at least the cost of reaching the sink from the node that it
  // displaces.
  prove slack_of(link, shifted) >= slack_of(link, matching.prices) + upset
  slack_rules_out(matching, shifted, index, margin)
}
