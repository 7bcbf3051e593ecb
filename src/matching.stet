// Chooses the links with the greatest total score, such that no two share a node. This module knows
// nothing of parking: a node is a reading, and a link is a possible stay.
//
// It's the Hungarian method on a sparse graph. Each node has a price, and a link's slack is its two
// prices less its score. If no slack or price is negative, no chosen link has any slack, and every
// node without a link is free of charge, then no other choice scores more.
part proofs/matching

import graph

// No node may be the left end of one link and the right end of another.
pub data Link { left: Size, right: Size, score: Int } where score > 0, left != right

pub spec fn has_node(link: Link, node: Int) -> Bool { link.left == node or link.right == node }

// A choice is some links, by their places in `links`, of which no two share a node.
pub spec fn is_choice(links: [Link], choice: [Size]) -> Bool {
  (every index in choice { index < links.size }) and every at, index in choice {
    every earlier in choice[..at] {
      not has_node(links[earlier], links[index].left)
        and not has_node(links[earlier], links[index].right)
    }
  }
}

pub spec fn total(links: [Link], choice: [Size]) -> Int {
  choice.sum(index => links.get(index)?.score else 0)
}

pub type Matching {
  pub readonly links: List<Link>,
  links_from: List<List<Size>>,  // By left node.
  chosen_at: List<Size?>,        // By node.
  prices: List<Int>,             // By node.
}
  claim @links_from.size == @prices.size and @chosen_at.size == @prices.size
  claim every index, link in @links { @links_from.get(link.left) is some(own) and own.has(index) }

pub fn best(node_count: Size, take links: List<Link>) -> Matching {
  claim result.links == old links and result.is_certified()

  var links_from = List.filled_by(node_count, _ => List<Size>())
  for index, link in links { links_from[link.left].push(index) }

  var matching = Matching {
    links,
    links_from,
    chosen_at: List.filled_by(node_count, _ => none),
    prices: List.filled(node_count, 0),
  }

  var search = matching.new_search()
  for node in 0..node_count {
    if not matching.links_from[node].is_empty() { matching.admit(node, edit search) }
  }

  if not matching.is_best() { panic("the prices don't show that the matching is the best") }
  matching
}

// The chosen links, by their places in the list that `best` was given.
pub fn Matching.chosen(self) -> List<Size> {
  proved require @is_certified()
  claim result == @choice() and is_choice(@links, result)

  var chosen = List<Size>()
  for index in 0..@links.size {
    if @is_chosen(index) { chosen.push(index) }
  }

  chosen
}

pub proof fn no_choice_scores_more(matching: Matching, other: [Size]) {
  require matching.is_certified(), is_choice(matching.links, other)
  claim total(matching.links, other) <= total(matching.links, matching.choice())

  scores_the_prices(matching, matching.prices)
  slack_is_lost(matching.links, other, matching.prices)
}

fn Matching.is_chosen(self, index: Size) -> Bool { @chosen_at[@links[index].left] == index }

fn Matching.slack(self, link: Link) -> Int { @prices[link.left] + @prices[link.right] - link.score }

pub spec fn Matching.choice(self) -> [Size] { @chosen_below(@links.size) }

spec fn Matching.chosen_below(self, end: Size) -> [Size] {
  decreases end
  claim every index: Size { result.has(index) == (index < end and @holds(index)) }
  claim every at, index in result {
    every earlier in result[..at] { earlier < index }
  }

  if end == 0 { return [] }
  last: Size = end - 1
  if @holds(last) { @chosen_below(last) + [last] } else { @chosen_below(last) }
}

spec fn Matching.holds(self, index: Size) -> Bool {
  @links.get(index) is some(link) and link.left < @chosen_at.size and @chosen_at[link.left] == index
}

// The two ends of a chosen link both hold it, and no node is on both sides.
spec fn Matching.is_consistent(self) -> Bool {
  (every link in @links { link.left < @prices.size and link.right < @prices.size })
    and (every node, held in @chosen_at {
      if held is some(index) {
        index < @links.size
          and has_node(@links[index], node)
          and @chosen_at[@links[index].left] == index
          and @chosen_at[@links[index].right] == index
      }
    })
    and every link in @links {
      (@chosen_at[link.left] is not some(index) or @links[index].left == link.left)
        and (@chosen_at[link.right] is not some(index) or @links[index].right == link.right)
    }
}

// These prices meet the conditions at the top of this file.
spec fn Matching.is_certified_by(self, prices: [Int]) -> Bool {
  prices.size == @prices.size
    and are_high_enough(@links, prices)
    and every node, held in @chosen_at {
      if held is some(index) {
        price_of(@links[index], prices) == @links[index].score
      } else {
        prices[node] == 0
      }
    }
}

pub spec fn Matching.is_certified(self) -> Bool { @is_consistent() and @is_certified_by(@prices) }

fn Matching.is_best(self) -> Bool {
  claim if result { @is_certified() }

  for link in @links {
    if @slack(link) < 0 { return false }
    if @chosen_at[link.left] is some(held) and @links[held].left != link.left { return false }
    if @chosen_at[link.right] is some(held) and @links[held].right != link.right { return false }
  }

  for node, price in @prices {
    is_fair = if @chosen_at[node] is some(held) {
      price >= 0 and @is_tight(held, node)
    } else {
      price == 0
    }

    if not is_fair { return false }
  }

  true
}

// Whether `node` is an end of this link, which has no slack and is held at both ends.
fn Matching.is_tight(self, index: Size, node: Size) -> Bool {
  link = @links[index]
  (node == link.left or node == link.right)
    and @chosen_at[link.left] == index
    and @chosen_at[link.right] == index
    and @slack(link) == 0
}

// A search follows a chain of displacements: a left node takes another link, which displaces the
// left node that held its right end, and so on. The chain ends at the extra node `sink`, when it
// takes a right node that nobody holds, or when a left node gives up and goes without.
fn Matching.sink(self) -> Size { @prices.size }

// The edge number of a step in which a left node gives up.
fn Matching.giving_up(self) -> u32 { u32(@links.size) }

fn Matching.new_search(self) -> graph.Search { graph.Search.new(@sink() + 1) }

fn Matching.displaced_by(self, link: Link) -> Size {
  if @chosen_at[link.right] is some(held) { @links[held].left } else { @sink() }
}

// Offers the search each way for a displaced left node to go on, at the score that it loses.
fn Matching.offer_moves(self, left: Size, edit search: graph.Search) {
  for index in @links_from[left] {
    link = @links[index]
    step = graph.Step { to: @displaced_by(link), cost: u32(@slack(link)), edge: u32(index) }
    _ = search.relax(step)
  }

  _ = search.relax(graph.Step { to: @sink(), cost: u32(@prices[left]), edge: @giving_up() })
}

// Extends the best matching of the earlier left nodes to one more, along the cheapest chain.
fn Matching.admit(edit self, newcomer: Size, edit search: graph.Search) {
  for index in @links_from[newcomer] {
    link = @links[index]
    @prices[newcomer] = max(@prices[newcomer], link.score - @prices[link.right])
  }

  var visited = List<(Size, Int)>()

  // allow(slow-guard): there's only one start to check.
  search.start([graph.Step { to: newcomer, cost: 0 }])
  while search.next() is some((node, loss)) and node != @sink() {
    visited.push((node, loss))
    @offer_moves(node, edit search)
  }

  chain = search.paths.path(@sink()) else panic("the newcomer can always give up")
  for (left, loss) in visited {
    @prices[left] -= chain.cost - loss
    if @chosen_at[left] is some(held) { @prices[@links[held].right] += chain.cost - loss }
  }

  for step, edge in chain.edges {
    if edge == @giving_up() {
      @chosen_at[chain.nodes[step]] = none
    } else {
      link = @links[edge]
      @chosen_at[link.left] = Size(edge)
      @chosen_at[link.right] = Size(edge)
    }
  }
}

// A link that wasn't chosen. The best choice that includes it scores `shortfall` less in all.
pub data Rival { link: Size, shortfall: Int }

// Returns every link whose shortfall is at most `margin`. Taking one costs its own slack, a chain
// that moves the left node that it displaces, and a chain that frees its own left node. The two
// chains may also join in a ring, as when two cars swap exits.
pub fn Matching.rivals(self, margin: Size) -> List<Rival> {
  proved require @is_certified()

  // None is missed: a link that's neither chosen nor a rival is in no choice within the margin.
  claim every index in 0..@links.size {
    @choice().has(index) or result.any(rival => rival.link == index) or @is_ruled_out(index, margin)
  }

  var search = @new_search(), rivals = List<Rival>()
  to_free = @costs_to_free(margin, edit search)
  close = @close_links(margin)
  for displaced, indexes in close {
    invariant every done, listed in close {
      every index in listed {
        _rest.has(done) or rivals.any(rival => rival.link == index) or @is_ruled_out(index, margin)
      }
    }

    to_reach = @explore([graph.Step { to: displaced, cost: 0 }], margin, edit search)
    spec before = rivals
    for at, index in indexes {
      invariant every rival in before { rivals.has(rival) }
      invariant every done in indexes[..at] {
        rivals.any(rival => rival.link == done) or @is_ruled_out(done, margin)
      }

      link = @links[index]
      ring = to_reach.at(link.left)
      chains = to_reach.at(@sink()) + to_free.at(link.left)
      shortfall = @slack(link) + min(ring, chains)
      proof falls_short(self, to_reach, to_free, index, margin)
      if shortfall <= margin { rivals.push(Rival { link: index, shortfall }) }
    }
  }

  prove every index, link in @links {
    if slack_of(link, @prices) > margin { @is_ruled_out(index, margin) }
  } by {
    slack_rules_out(self, @prices, index, margin)
  }

  rivals.sort_by(rival => rival.link)
  rivals
}

// Every choice that has this link scores more than `margin` less than the chosen links do.
pub spec fn Matching.is_ruled_out(self, index: Size, margin: Int) -> Bool {
  opaque
  every other: List<Size> {
    if is_choice(@links, other) and other.has(index) {
      total(@links, other) < total(@links, @choice()) - margin
    }
  }
}

// The unchosen links whose slack is at most `margin`, by the node that they'd displace.
fn Matching.close_links(self, margin: Size) -> Map<Size, List<Size>> {
  proved require @is_certified()
  claim every displaced, indexes in result {
    every index in indexes {
      index < @links.size and @holder_of(@links[index]) == displaced
    }
  }

  claim every index, link in @links {
    if not @holds(index) and slack_of(link, @prices) <= margin {
      result.get(@holder_of(link)) is some(indexes) and indexes.has(index)
    }
  }

  var close = Map<Size, List<Size>>()
  for index, link in @links {
    if not @is_chosen(index) and @slack(link) <= margin {
      close.get_or_insert(@displaced_by(link), []).push(index)
    }
  }

  close
}

// What the cheapest chain to each node loses. Anything over the margin counts as `too_much`.
type Losses { within_margin: Map<Size, Size>, too_much: Size }

fn Losses.at(self, node: Size) -> Size { min(@within_margin.get(node) else @too_much, @too_much) }

// What it costs to free each left node, by leaving its right node empty or refilling that from
// elsewhere.
fn Matching.costs_to_free(self, margin: Size, edit search: graph.Search) -> Losses {
  proved require @is_certified()
  claim @has_no_shortcut(result) and @is_at_most_vacating(result)

  var starts = List<graph.Step>()
  for node, own in @links_from {
    invariant every done in 0..node {
      @links_from[done].is_empty()
        or any start in starts { start.to == done and start.cost == @partners_price(done) }
    }

    if own.is_empty() { continue }
    cost = if @chosen_at[node] is some(held) { @prices[@links[held].right] } else { 0 }
    starts.push(graph.Step { to: node, cost: u32(cost) })
  }

  @explore(starts, margin, edit search)
}

// Follows every chain that loses at most `margin`.
fn Matching.explore(self, starts: [graph.Step], margin: Size, edit search: graph.Search) -> Losses {
  proved require @is_certified()
  claim @has_no_shortcut(result)
  claim every start in starts { result.at(start.to) <= start.cost }

  var within_margin = Map<Size, Size>()

  // allow(slow-guard): checking the starts takes no longer than queueing them.
  search.start(starts)
  while search.next() is some((node, loss)) and loss <= margin {
    within_margin[node] = loss
    if node != @sink() { @offer_moves(node, edit search) }
  }

  losses = Losses { within_margin, too_much: margin + 1 }
  if not (starts.all(start => losses.at(start.to) <= start.cost) and @is_complete(losses)) {
    panic("the search for rivals missed a chain")
  }

  losses
}

// A rival that was missed would let a stay be billed, so each search is checked.
fn Matching.is_complete(self, losses: Losses) -> Bool {
  proved require @is_certified()
  claim if result { @has_no_shortcut(losses) }

  losses.within_margin.all((node, loss) => {
    if node == @sink() { return true }
    losses.at(@sink()) <= loss + @prices[node] and @links_from[node].all(index => {
      losses.at(@displaced_by(@links[index])) <= loss + @slack(@links[index])
    })
  })
}
