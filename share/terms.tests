test "species are the same if their names differ only in case or spacing" {
  expect species_key(each("STEELHEAD", "steel head", " Steel  Head ")) == species_key("Steelhead")
  expect species_key("Ørret") == species_key("ørret")
  expect species_key("Chum") != species_key("Coho")
}
