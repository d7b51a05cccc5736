test "a sheet has up to 200,000 characters, however many bytes they take" {
  expect SheetText.of("ø".repeat(200_000)) is not none
  expect SheetText.of("\u{feff}" + "a\r\n".repeat(100_000)) is not none
  expect SheetText.of("a".repeat(200_001)) is none
}
