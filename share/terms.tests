test "species are the same if their names differ only in case or spacing" {
  expect species_key(each("STEELHEAD", "steel head", " Steel  Head ")) == species_key("Steelhead")
  expect species_key("Ørret") == species_key("ørret")
  expect species_key("Chum") != species_key("Coho")
}

// Every character that has this Unicode property or general category.
pub fn characters_in(property: Str) -> List<Char> {
  ranges = unicode.property_ranges(property) else panic("Unicode has no such property")
  var found = List<Char>()
  for range in ranges.chunks(2) {
    for code in range[0]..=range[1] { found.push(Char(code)) }
  }

  found
}

test "no kind of space, anywhere in its name, makes another species" {
  letters = ["K", "i", "n", "g", "S", "a", "l", "m", "o", "n"]
  for space in characters_in("White_Space") {
    for at in 0..=letters.size {
      name = "{letters[..at].join("")}{space}{letters[at..].join("")}"
      expect species_key(name) == species_key("King Salmon")
    }
  }
}

test "any other character does make another species" (other: Char) {
  is_space = characters_in("White_Space").has(other)
  expect (species_key("King{other}Salmon") == species_key("King Salmon")) == is_space
}
