import ./helpers/samples { march, steelhead }
import ./helpers/sheets {
  daily_ones, march_sheet, march_sheet_with_tabs, six_mistakes, with_dittos,
}

fn pool(species: Str) -> Pool { Pool { terms: Terms { ..steelhead(), species } } }

// It's noon on March 9.
fn on_march_9(text: Str, pools: [Pool] = [pool("Coho"), pool("Coho"), pool("Pink")]) -> Sheet {
  read_sheet(text, pools, march(9).start_of_day() + 12h)
}

fn mistakes_in(text: Str) -> List<Text> {
  on_march_9(text).mistakes.map(it => "{it.line} {it.column else "-"}: {it.reason}")
}

test "a sheet reads the same with commas or tabs, a byte order mark, or any line endings" {
  text: Text = each(march_sheet, march_sheet_with_tabs)
  sheet = on_march_9(each("", "\u{feff}") + text.replace("\n", each("\n", "\r\n", "\r", "\n \n")))
  expect sheet.mistakes == [] and sheet.ignored_columns == ["Notes"] and sheet.skipped_count == 1
  expect sheet.figures.map((key, fish) => "{key.0} {key.1} {fish}") == [
    "coho 2027-03-01 300", "pink 2027-03-01 0", "coho 2027-03-02 300", "coho 2027-03-03 300",
    "pink 2027-03-03 40", "coho 2027-03-05 100", "pink 2027-03-05 1200", "coho 2027-02-28 7",
  ]
}

test "blank lines, spaces, case and unread columns make no difference" {
  sheet = on_march_9(
    each(
      "\n\t\n,,\n  DATE , C o\u{a0}HO \n,\n 2027-03-01 , \"1,000\" ",
      "\t\nCoho\tDate\n\t\n\" 1,000\"\t2027-03-01",
      "\"Water\nlevel\"\t\"Co\nho\"\tDate\n\"a\tb\"\t1000\t2027-03-01",
      "Date,Notes,Coho,Notes,\n2027-03-01,5\" of rain,1000,\"Big\" run,-1\t",
      "Date,Notes,Coho\n2027-03-01,\"\"\"Two\"\"\n2027-03-02,,5\",1000",
    )
  )
  expect sheet.mistakes == []
  expect sheet.figures.map((key, fish) => (key, Int(fish))) == [(("coho", march(1)), 1000)]
}

test "a column with no pool is ignored, but not one whose pool is called off" {
  off = Pool { ..pool("Coho"), is_called_off: true }
  sheet = on_march_9("Date,Coho,Pink,\n2027-03-20,5,many", [off])
  expect sheet.ignored_columns == ["Pink", "column 4"]
  expect sheet.mistakes == [] and sheet.skipped_count == 1
}

test "every figure is read with or without its commas" (fish: Fish) {
  expect parse_figure("{fish}") == fish and parse_figure(fish.with_commas()) == fish
}

test "a figure is a whole number from 0 to 10,000,000" {
  expect parse_figure("10,000,000") == 10_000_000 and parse_figure("007") == 7
  expect parse_figure(
    each(
      "10000001",
      "-1",
      "-0",
      "+1",
      "2.5",
      "2.0",
      "2,5",
      "0,250",
      "1,2000",
      "1000,000",
      ",100",
      "1,",
      ",",
      "1 200",
      "1_200",
      "1e3",
      "n/a",
      "99999999999999999999",
    )
  ) is none
}

test "a date is only written one way" {
  date = each("03/05/2027", "2027-3-5", "2027/03/05", "20270305", "2027-02-29", "2027-03-05 00:00")
  expect mistakes_in("Date,Coho\n{date},5")
    == ["2 Date: This isn't a date that's written like 2027-03-05."]
}

test "each mistake has its line, its reason and any column" {
  expect mistakes_in(six_mistakes) == [
    "3 Date: This isn't a date that's written like 2027-03-05.",
    "4 Coho: This isn't a whole number from 0 to 10,000,000.",
    "4 Pink: This isn't a whole number from 0 to 10,000,000.",
    "5 Date: 2027-03-01 is also on line 2.",
    "6 Coho: 2027-03-10 hasn't begun at the station for Coho 2027.",
    "7 -: This line has 4 cells, and the header has 3.",
  ]
}

test "line numbers count blank lines, and those inside a cell" {
  expect mistakes_in("\nCoho,Date,Notes\n\n1,,\"a\nb\"\nx\n1,200,2027-03-01,\n5,2027-03-02,\"a\n")
    == [
      "4 Date: The date is missing.",
      "6 Coho: This isn't a whole number from 0 to 10,000,000.",
      "6 Date: The date is missing.",
      "7 -: This line has 4 cells, and the header has 3.",
      "8 -: A quoted cell isn't closed properly.",
    ]
}

test "a header has one column for the date, and no more than one for a species" {
  (text, mistake) = each(
    ("Day,Coho\n2027-03-01,5", "1 -: The header has no Date column."),
    (" \n", "1 -: The header has no Date column."),
    ("Date,Coho,CO HO", "1 CO HO: There's already a column for this species."),
    ("Date,Coho,date", "1 date: There's already a column for the date."),
    ("Date\t\"Coho", "1 -: A quoted cell isn't closed properly."),
  )
  expect mistakes_in(text) == [mistake]
}

test "a day that hasn't begun is only a mistake where a pool would take its figure" {
  expect mistakes_in("Date,Coho\n2027-03-09,5\n2027-03-10,\n2027-04-01,5\n9999-12-31,5") == []
}

test "the first 20 mistakes are listed, and the rest are counted" {
  sheet = on_march_9("Date,Coho\n" + "x,y\n".repeat(30))
  expect sheet.mistakes.size == 20 and sheet.mistakes[19].line == 11 and sheet.mistake_count == 60
}

test "a sheet has up to 2,000 lines" {
  first = Date { year: 2020, month: 1, day: 1 }
  expect mistakes_in(daily_ones("Coho", first, 1999) + "\n,\n") == []
  expect mistakes_in(daily_ones("Coho", first, 2000))
    == ["2001 -: A sheet can have up to 2,000 lines."]
}

// ## Quotes and ditto marks

// The days and figures of a sheet that has no mistakes.
fn figures_in(text: Str) -> List<(Int, Int)> {
  expect mistakes_in(text) == []
  on_march_9(text).figures.map((key, fish) => (Int(key.1.day), Int(fish)))
}

test "a ditto mark is ordinary text" {
  (text, figures) = each(
    (with_dittos, [(1, 100), (2, 200), (3, 300), (4, 400)][..]),
    ("Date,Crew,Weather,Coho,Notes\n2027-03-01,\",\",200,5", [(1, 200)][..]),
    ("Date,Coho,Notes\n2027-03-01,100,\"", [(1, 100)][..]),
  )
  expect figures_in(text.replace(",", each(",", "\t")).replace("\"", each("\"", "  \" ")))
    == figures
}

test "a ditto mark isn't a figure or a date" {
  expect mistakes_in("Date,Coho\n2027-03-01,\"")
    == ["2 Coho: This isn't a whole number from 0 to 10,000,000."]
  expect mistakes_in("Date,Coho\n\",5\n\",6").map(it => it.cut(':').0) == ["2 Date", "3 Date"]
}

test "any other opening quote runs to its closing one" {
  text = """
    Date,Notes,Coho
    2027-03-01,"Weir open,","1,200"
    2027-03-02,"Two
    lines",5
    2027-03-03,"\"\"",7
    """
  expect figures_in(text) == [(1, 1200), (2, 5), (3, 7)]
  expect mistakes_in("Date,Notes,Coho\n2027-03-01,\"open,5")
    == ["2 -: A quoted cell isn't closed properly."]
}

// What a note may be made of.
table Scrap  | text: Str {
  word       | "weir"
  dated_line | "\n2027-03-08,9,9,9,9"
  comma      | ","
  tab        | "\t"
  line_break | "\n"
  quote      | "\""
  space      | " "
}

table Gap  | text: Str {
  nothing  | ""
  spaces   | "  "
  no_break | "\u{a0}"
}

type Note = blank | ditto(Gap, Gap) | inches | quoted_word | quoted(is_padded: Bool, List<Scrap>)

fn Note.written(self) -> Text {
  match self {
    :blank => ""
    :ditto(before, after) => "{before.text}\"{after.text}"
    :inches => "5\" of rain"
    :quoted_word => "\"Big\" run"

    // As README.md says, a quoted note can't begin with a separator or a line break.
    :quoted(is_padded, scraps) => {
      (gap, rest) = (if is_padded { " " } else { "" }, scraps.map(it => it.text).join(""))
      "{gap}\"a{rest.replace("\"", "\"\"")}\"{gap}"
    }
  }
}

test "whatever its notes say, a sheet gives just the figures that were written in it" (
  days: [(Fish, [Note; 3]); 5],
) {
  (separator, line_end) = (each(",", "\t"), each("\n", "\r\n"))
  var lines: List<Text> = [["Crew", "Date", "Weather", "Coho", "Notes"].join(separator)]
  for i, (fish, notes) in days {
    written = notes.map(note => note.written())
    cells: List<Text> = [written[0], "{march(i + 1)}", written[1], "{fish}", written[2]]
    lines.push(cells.join(separator))
  }

  expect figures_in(lines.join(line_end) + each("", line_end))
    == List.filled_by(5, i => (i + 1, Int(days[i].0)))
}

table Piece       | text: Str {
  date            | "Date"
  coho            | "Coho"
  day             | "2027-03-01"
  figure          | "100"
  comma           | ","
  tab             | "\t"
  quote           | "\""
  space           | " "
  line_feed       | "\n"
  carriage_return | "\r"
  mark            | "\u{feff}"
}

test "any jumble is read, or refused with its mistakes in order" (pieces: List<Piece>) {
  text = each("", "Date,Coho\n", "Coho\tDate\n") + pieces.map(it => it.text).join("")
  lines = on_march_9(text).mistakes.map(it => it.line)
  expect lines == lines.sorted()
  expect lines.all(line => 1 <= line <= sheet_text.plain(text).split('\n').list().size)
}

test "text that has no ditto mark is read as the CSV library reads it" (pieces: List<Piece>) {
  (text, is_tabbed) = (sheet_text.plain(pieces.map(it => it.text).join("")), each(true, false))
  separator: csv.Separator = if is_tabbed { '\t' } else { ',' }
  cells = text.replace("\n", "{Char(separator)}").split(separator).list()
  if cells.all(cell => unicode.trim(cell) != "\"") {
    expect strict_csv(text, separator) == csv.repair(text, separator, leniency)
  }
}
