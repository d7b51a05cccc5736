// A station's sheet, as it's pasted or read from a file.
pub const most_characters = 200_000
pub const too_long = "A sheet can have up to 200,000 characters."

pub type SheetText = Text where plain(it).char_count() <= most_characters

// Drops a byte order mark and ends each line in LF, so that a file counts the same as its paste.
pub fn plain(text: Str) -> Text {
  (text.strip_prefix("\u{feff}") else text).replace("\r\n", "\n").replace("\r", "\n")
}
