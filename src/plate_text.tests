import ./readings

test "case and separators aren't part of a plate" {
  expect normalize(" ab-12 c.de") == "AB12CDE"
  expect normalize("mü·x 1?") == "MÜX1?"
  expect normalize(" - ") == ""
}

test "a typeset hyphen, a Japanese dot or a separate accent doesn't make another plate" {
  expect normalize("AB\u{2011}12\u{2011}CDE") == "AB12CDE"
  expect normalize("・・12") == "12"
  expect normalize("MU\u{308}-X 1") == "MÜX1"
}

fn characters_with(property: Str) -> List<Char> {
  ranges = unicode.property_ranges(property) else panic("Unicode has that property")
  var found = List<Char>()
  for range in ranges.chunks(2) {
    for code in range[0]..=range[1] { found.push(Char.of(u32(code)) else panic("a character")) }
  }

  found
}

test "no dash, space or invisible character is part of a plate" {
  for character in characters_with(each("Dash", "White_Space", "Default_Ignorable_Code_Point")) {
    expect normalize("A{character}1") == "A1"
  }
}

test "no control character is part of a plate, or keeps an accent from its letter" {
  control = Char(u8(each(each(0..=0x1f), each(0x7f..=0x9f))))
  plate = "\"{control}mu{control}\u{308}1{control}\""
  text = "time,direction,plate,confidence\n2027-01-04T07:30:00Z,entry,{plate},1\n"
  expect readings.parse(text)[0].plate == "MÜ1"
}

test "each letter is kept, and is the same whether or not its accents are written apart" {
  for letter in characters_with(each("Latin", "Cyrillic", "Hangul")) {
    if unicode.is_default_ignorable(letter) { continue }
    expect not normalize("{letter}").is_empty()
    expect normalize(unicode.nfd("{letter}")) == normalize("{letter}")
  }
}
