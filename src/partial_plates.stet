// Finds the partly read plates that fit each plate, without comparing every two.
import ./plates

const least_characters_read = 3

// Returns the plates that fit each one. Plates are numbered by their place in `distinct_plates`.
pub fn find(distinct_plates: [Text]) -> List<List<Size>> {
  claim result.size == distinct_plates.size
  claim every plate, parts in result {
    every part: Size {
      parts.has(part)
        == (part < result.size and plates.fits(distinct_plates[part], distinct_plates[plate]))
    }
  }

  spellings = distinct_plates.map(plate => plate.char_list())
  trie = Trie.of(spellings)
  spellings.map(spelling => trie.search(spelling).filter(part => is_fit(spellings[part], spelling)))
}

fn is_fit(part: [Char], plate: [Char]) -> Bool {
  claim result == plates.spelling_fits(part, plate)

  if part.size != plate.size { return false }
  for at, character in part {
    if character != plates.unread and character != plate[at] { return false }
  }

  part.count(character => character != plates.unread) >= least_characters_read
}

// The root is node 0. A plate's path is the nodes that its characters lead through.
type Trie {
  branches: Map<(Size, Char), Size>,
  plates_at: Map<Size, List<Size>>,
  spellings: ProofOnly<List<List<Char>>>,  // By plate.
  paths: ProofOnly<List<List<Size>>>,      // By plate.
}
  claim has_every_plate(@branches, @plates_at, @spellings, @paths)

spec fn is_path(branches: Map<(Size, Char), Size>, spelling: [Char], path: [Size]) -> Bool {
  path.size == spelling.size + 1
    and path[0] == 0
    and every at, character in spelling { branches.get((path[at], character)) == path[at + 1] }
}

spec fn has_every_plate(
  branches: Map<(Size, Char), Size>,
  plates_at: Map<Size, List<Size>>,
  spellings: [List<Char>],
  paths: [List<Size>],
) -> Bool {
  paths.size == spellings.size
    and paths.size <= Size.largest()
    and (every _, found in plates_at {
      every plate in found { plate < paths.size }
    })
    and every plate, path in paths {
      is_path(branches, spellings[plate], path)
        and plates_at.get(path[path.size - 1]) is some(found)
        and found.has(plate)
    }
}

fn Trie.of(spellings: [List<Char>]) -> Trie {
  claim result.spellings == spellings

  var branches = Map<(Size, Char), Size>(), plates_at = Map<Size, List<Size>>()
  spec var paths: [List<Size>] = []
  for plate, spelling in spellings {
    // A branch never changes once it's made, so the earlier plates' paths still lead to them.
    invariant has_every_plate(branches, plates_at, spellings[..plate], paths)

    var node: Size = 0
    spec var path: [Size] = [0]
    for at, character in spelling {
      invariant has_every_plate(branches, plates_at, spellings[..plate], paths)
      invariant is_path(branches, spelling[..at], path) and path[at] == node

      node = branches.get_or_insert((node, character), branches.size + 1)
      spec path = path + [node]
    }

    plates_at.get_or_insert(node, []).push(plate)
    spec paths = paths + [path]
  }

  Trie { branches, plates_at, spellings: proof_only(spellings), paths: proof_only(paths) }
}

// Returns each plate that may fit `spelling`, however few of its characters were read.
fn Trie.search(self, spelling: [Char]) -> List<Size> {
  claim every plate in result { plate < @spellings.size }
  claim every plate, part in @spellings {
    if plates.spelling_fits(part, spelling) { result.has(plate) }
  }

  var nodes: List<Size> = [0]
  for at, character in spelling {
    invariant every plate, part in @spellings {
      if plates.spelling_fits(part, spelling) { nodes.has(@paths[plate][at]) }
    }

    var next = nodes.filter_map(node => @branches.get((node, character)))
    if character != plates.unread {
      next += nodes.filter_map(node => @branches.get((node, plates.unread)))
    }

    nodes = next
  }

  nodes.flat_map(node => @plates_at.get(node) else [])
}
