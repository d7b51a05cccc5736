// Reads the file that a spreadsheet saved.
import ../../share/sheet_text

pub data Unreadable { reason: Text }

// No character takes more than four bytes, and nor does a byte order mark.
const most_bytes = 4 * (sheet_text.most_characters + 1)

pub fn text_of(file: File) -> Text {
  if Files.size(file) > most_bytes { fail Unreadable { reason: sheet_text.too_long } }
  bytes = await Files.read_bytes(file)
    else fail Unreadable { reason: "That file couldn't be read. Choose it again." }

  sheet_text.plain(decode(bytes))
}

// Excel's "Unicode Text" is UTF-16. Its plain CSV may be in an older encoding, and a degree sign in
// a column that's ignored mustn't refuse that.
fn decode(bytes: [u8]) -> Text {
  if bytes.le16(0) != 0xfeff { return bytes.utf8_lossy() }
  Text.from_utf16(bytes.chunks(2).filter_map(pair => pair.le16(0)))
}

expect decode([0xff, 0xfe, 'D', 0, 0xf8, 0]) == "\u{feff}Dø"
expect decode("Dø") == "Dø" and decode(['5', 0xb0, ',']) == "5\u{fffd},"
