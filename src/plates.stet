// Number plates, and how far apart two readings of one can be.
import ./input
import ./plate_text

// A gate writes this for a character that it couldn't make out.
pub const unread = '?'

// What each kind of difference costs, in points.
pub const lookalike_cost = 8
pub const unread_cost = 12
pub const other_cost = 24  // A wrong character that the table doesn't explain, or a dropped one.

// This is under two `other_cost`s, so `difference` never has to try dropping two characters.
pub const max_difference = 40
const max_difference_per_character = 6

// Whether `part` is what a gate could make out of `plate`: at least three characters, each right.
pub spec fn fits(part: Str, plate: Str) -> Bool {
  spelling_fits(part.chars.remaining(), plate.chars.remaining())
}

pub spec fn spelling_fits(part: [Char], plate: [Char]) -> Bool {
  part.size == plate.size
    and part.count(character => character != '?') >= 3
    and every at, character in part { character == '?' or character == plate[at] }
}

// The operator's table of easily confused characters. Each pair works in both directions.
pub type Confusions { lookalikes: Map<Char, List<Char>> = Map() }

pub fn parse_confusions(text: Str) -> Confusions {
  var confusions = Confusions {}
  input.each_row(text, ["first", "second"], row => {
    first = parse_character(row, "first")
    second = parse_character(row, "second")
    confusions.lookalikes.get_or_insert(first, []).push(second)
    confusions.lookalikes.get_or_insert(second, []).push(first)
  })

  confusions
}

fn parse_character(row: input.Row, column: Str) -> Char {
  tidied = plate_text.normalize(plate_text.without_controls(row.cell(column)))
  if tidied.char_list() is [character] and character != unread { return character }
  fail row.invalid("{column} must be one character of a plate")
}

pub fn Confusions.lookalikes_of(self, character: Char) -> [Char] {
  if @lookalikes.get(character) is some(found) { found } else { [] }
}

// `lookalikes` are those of `a`.
pub fn character_cost(a: Char, lookalikes: [Char], b: Char) -> Int {
  if a == unread or b == unread { return unread_cost }
  if a == b { 0 } else if lookalikes.has(b) { lookalike_cost } else { other_cost }
}

fn Confusions.cost(self, a: Char, b: Char) -> Int { character_cost(a, @lookalikes_of(a), b) }

// Returns how far apart two plates are, or none if they can't be taken for the same car's. A short
// plate is allowed less, since little of it would be left to go by.
pub fn Confusions.difference(self, a: [Char], b: [Char]) -> Int? {
  if a.is_empty() or b.is_empty() { return none }
  cost = match a.size - b.size {
    0 => @aligned_cost(a, b)
    1 => @cost_with_one_dropped(a, b)
    -1 => @cost_with_one_dropped(b, a)
    else => return none
  }

  limit = min(max_difference, max_difference_per_character * max(a.size, b.size))
  if cost <= limit { cost } else { none }
}

fn Confusions.aligned_cost(self, a: [Char], b: [Char]) -> Int {
  require a.size == b.size

  var total = 0
  for at, character in a { total += @cost(character, b[at]) }
  total
}

// Starts by dropping the first character of `longer`, and moves that gap along.
fn Confusions.cost_with_one_dropped(self, longer: [Char], shorter: [Char]) -> Int {
  require longer.size == shorter.size + 1

  var rest = @aligned_cost(longer[1..], shorter)
  var least = rest
  for at, character in shorter {
    rest += @cost(longer[at], character) - @cost(longer[at + 1], character)
    least = min(least, rest)
  }

  other_cost + least
}
