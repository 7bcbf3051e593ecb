import random

fn link(left: Size, right: Size, score: Int) -> Link { Link { left, right, score } }

test "two fair links beat the one best link that would block both" {
  expect best(4, [link(0, 3, 60), link(0, 1, 40), link(2, 3, 40)]).chosen() == [1, 2]
}

test "one strong link beats two weak ones" {
  expect best(4, [link(0, 3, 60), link(0, 1, 20), link(2, 3, 20)]).chosen() == [0]
}

test "there may be nothing to match" { expect best(each(0, 3), []).chosen().is_empty() }

const node_count = 10

// Even nodes are on the left. A small `top_score` makes many ties.
fn random_links(seed: u32) -> List<Link> {
  var rng = random.new(seed), links = List<Link>()
  top_score = if rng.chance(0.5) { 3 } else { 60 }
  density = 0.1 + rng.float() / 2.0
  for left in 0..node_count by 2 {
    for right in 1..node_count by 2 {
      if rng.chance(density) { links.push(link(left, right, 1 + rng.below(top_score))) }
    }
  }

  links
}

fn apart_from(links: [Link], taken: Link) -> List<Link> {
  links.filter(other => other.left != taken.left and other.right != taken.right)
}

// Tries every choice.
fn best_total(links: [Link]) -> Int {
  first = links.first() else return 0
  max(best_total(links[1..]), first.score + best_total(apart_from(links, first)))
}

test "no choice scores more, and no node is used twice" (seed: u32) {
  links = random_links(seed)
  chosen = best(node_count, links).chosen().map(index => links[index])
  expect chosen.sum(one => one.score) == best_total(links)
  expect chosen.all(one => apart_from(chosen, one).size == chosen.size - 1)
}

test "two cars that could swap exits are each other's rivals, within the margin" {
  matching = best(4, [link(0, 1, 60), link(2, 3, 60), link(0, 3, 55), link(2, 1, 55)])
  expect matching.rivals(10) == [Rival { link: 2, shortfall: 10 }, Rival { link: 3, shortfall: 10 }]
  expect matching.rivals(9).is_empty()
}

test "a close link is no rival if taking it would strand another car" {
  expect best(4, [link(0, 1, 60), link(2, 3, 60), link(0, 3, 60)]).rivals(15).is_empty()
}

type Margin = Int where 0 <= it <= 70

test "the rivals are the links of every choice that's within the margin" (
  seed: u32,
  margin: Margin,
) {
  links = random_links(seed)
  matching = best(node_count, links)
  var expected = List<Rival>()
  for index, forced in links {
    shortfall = best_total(links) - forced.score - best_total(apart_from(links, forced))
    if shortfall <= margin and not matching.chosen().has(index) {
      expected.push(Rival { link: index, shortfall })
    }
  }

  expect matching.rivals(margin) == expected
}

test "the check of a search notices a chain that it missed" {
  matching = best(4, [link(0, 1, 60), link(2, 3, 60), link(0, 3, 55), link(2, 1, 55)])
  var search = matching.new_search()
  var losses = matching.explore([graph.Step { to: 0, cost: 0 }], 10, edit search)
  expect matching.is_complete(losses)
  expect losses.within_margin.swap_remove(2) is not none
  expect not matching.is_complete(losses)
}
