// Finds the plates that could be readings of the same car, without comparing every two.
import parallel
import ./plates { Confusions }

pub data Near { plate: Size, difference: Int }

// Returns the near matches of each plate, which include itself if it's readable. Plates are
// numbered by their place in `distinct_plates`.
pub fn find(distinct_plates: [Text], confusions: Confusions) -> List<List<Near>> {
  claim result.size == distinct_plates.size
  claim every matches in result {
    every near in matches { near.plate < result.size }
  }

  claim every plate, matches in result {
    every near in matches {
      not distinct_plates[plate].is_empty() and not distinct_plates[near.plate].is_empty()
    }
  }

  spellings = distinct_plates.map(plate => plate.char_list())
  trie = Trie.of(spellings)
  parallel.map(spellings, spelling => {
    trie.search(spelling, confusions).filter_map(plate => {
      Near { plate, difference: try confusions.difference(spelling, spellings[plate]) }
    })
  })
}

// The root is node 0.
type Trie { nodes: List<Node> }
type Node { branches: List<Branch> = [], plate: Size? = none }
type Branch { character: Char, node: Size }

fn Trie.of(spellings: [List<Char>]) -> Trie {
  var nodes: List<Node> = [Node {}]
  for plate, spelling in spellings {
    var node: Size = 0
    for character in spelling {
      if nodes[node].branches.first_where(branch => branch.character == character) is some(branch) {
        node = branch.node
      } else {
        child = nodes.size
        nodes.push(Node {})
        nodes[node].branches.push(Branch { character, node: child })
        node = child
      }
    }

    nodes[node].plate = plate
  }

  Trie { nodes }
}

// The search has lined up `matched` characters with the path to `node`, for `cost` points.
type Position { node: Size, matched: Size, cost: Int }

// Returns each plate that's within `max_difference` of `spelling`.
fn Trie.search(self, spelling: [Char], confusions: Confusions) -> List<Size> {
  lookalikes = spelling.map(character => copy confusions.lookalikes_of(character))
  var found = List<Size>(), pending: List<Position> = [Position { node: 0, matched: 0, cost: 0 }]
  while pending.pop() is some(Position { node, matched, cost }) {
    branches = @nodes[node].branches
    cost_after_drop = cost + plates.other_cost
    may_drop = cost_after_drop <= plates.max_difference
    if may_drop {
      for branch in branches {
        pending.push(Position { node: branch.node, matched, cost: cost_after_drop })
      }
    }

    if matched == spelling.size {
      if @nodes[node].plate is some(plate) { found.push(plate) }
      continue
    }

    if may_drop {
      pending.push(Position { node, matched: matched + 1, cost: cost_after_drop })
    }

    for branch in branches {
      total = cost + plates.character_cost(spelling[matched], lookalikes[matched], branch.character)
      if total <= plates.max_difference {
        pending.push(Position { node: branch.node, matched: matched + 1, cost: total })
      }
    }
  }

  found.sort()
  found.dedup()
  found
}
