// Reads a station's sheet, which has a line for each day and a column for each species.
import csv
import time { Date }
import unicode
import ../share/run { Fish }
import ../share/sheet_text
import ../share/terms { Terms, species_key }
import ./state { Pool }

const most_lines = 2000
const most_mistakes_listed = 20

pub data Mistake { line: Int, column: Text? = none, reason: Text }

// The figures are by `species_key` and day. None of them may be used if there's any mistake.
pub data Sheet {
  figures: Map<(Text, Date), Fish> = Map(),
  skipped_count: Int = 0,  // how many of them no pool takes
  ignored_columns: List<Text> = [],
  mistakes: List<Mistake> = [],  // the first few, in the order of the text
  mistake_count: Size = 0,
}

fn Sheet.add_mistake(edit self, line: Int, reason: Str, column: Str? = none) {
  @mistake_count += 1
  if @mistakes.size == most_mistakes_listed { return }
  @mistakes.push(Mistake { line, column: column.map(it => Text(it)), reason })
}

// A pool that takes figures, and the date at its station.
data Taker { terms: Terms, today: Date }

type Content = dates | figures(species: Text, takers: List<Taker>)

// A column that isn't ignored. `at` is its place among a line's cells.
data Column { at: Int, heading: Text, content: Content }

data Line { number: Int, cells: List<Text> }

// A missing cell is the same as a blank one.
fn Line.cell(self, column: Column) -> Str {
  if column.at < @cells.size { @cells[column.at] } else { "" }
}

// `pools` is every pool, including those that are called off.
pub fn read_sheet(text: Str, pools: [Pool], now: Moment) -> Sheet {
  Reading { lines, stopped_by } = split(sheet_text.plain(text))
  var sheet = Sheet {}
  if lines.first() is some(header) {
    columns = sheet.read_header(header, takers_by_species(pools, now))
    var dated_lines = Map<Date, Int>()
    for line in lines[1..] {
      // Even a blank extra cell is refused, since an unquoted 1,200 may have pushed the rest along.
      if line.cells.size > header.cells.size {
        reason = "This line has {line.cells.size} cells, and the header has {header.cells.size}."
        sheet.add_mistake(line.number, reason)
      } else {
        sheet.read_line(line, columns, edit dated_lines)
      }
    }
  } else if stopped_by is none {
    sheet.add_mistake(1, no_date_column)
  }

  if stopped_by is some(mistake) { sheet.add_mistake(mistake.line, mistake.reason) }
  sheet
}

// A species whose pools are all called off still has a column, whose figures are skipped.
fn takers_by_species(pools: [Pool], now: Moment) -> Map<Text, List<Taker>> {
  var found = Map<Text, List<Taker>>()
  for pool in pools {
    edit takers = found.get_or_insert(species_key(pool.terms.species), [])
    if not pool.is_called_off {
      takers.push(Taker { terms: pool.terms, today: pool.today(now) })
    }
  }

  found
}

// ## Lines and cells

// The lines that aren't blank, and any mistake that kept the rest from being read.
data Reading { lines: List<Line>, stopped_by: Mistake? = none }

// Cells are separated by tabs if the header has one, and otherwise by commas. The header may follow
// lines of blank cells, or wrap inside quotes, so it takes a reading to find it. The one by tabs
// comes first, and is kept if it was right.
fn split(text: Str) -> Reading {
  by_tabs = split_at(text, '\t')
  if header_has_tab(text, by_tabs) { by_tabs } else { split_at(text, ',') }
}

fn header_has_tab(text: Str, by_tabs: Reading) -> Bool {
  // A tab either parts two of the header's cells, or is inside the quotes of its only one.
  if by_tabs.lines.first() is some(header) {
    return header.cells.size > 1 or header.cells[0].has('\t')
  }

  // No header could be read, as when its quote is never closed, so the first line decides.
  (first_line, _) = unicode.trim(text).cut('\n')
  first_line.has('\t')
}

// A pasted note may have a quote that isn't doubled, as in `5" of rain`.
const leniency = csv.Leniency { quotes: :allow_stray, trim_around_quotes: true }

// This is how CSV writes a cell that's just one quote: doubled, and between two more.
const quoted_ditto = `""""`

// Rewrites the text as strict CSV. A quote that's alone in its cell is a ditto mark, and opens no
// quoted cell. Inside one, the same text is its closing quote.
fn strict_csv(text: Str, separator: csv.Separator) -> Text {
  // The repairer passes over a cell that's longer than its limit, so this is more than any can be.
  longest_cell = text.size + quoted_ditto.size
  var repairer = csv.Repairer(separator, leniency, longest_cell), strict = List<u8>()
  for number, line in text.split('\n') {
    for at, piece in line.split(separator) {
      if at > 0 {
        repairer.add([separator], edit strict)
      } else if number > 0 {
        repairer.add("\n", edit strict)
      }

      is_ditto = unicode.trim(piece) == `"` and not repairer.is_in_quotes()
      repairer.add(if is_ditto { quoted_ditto } else { piece }, edit strict)
    }
  }

  repairer.end(edit strict)
  strict.utf8() else panic("a repair only adds or drops ASCII")
}

fn split_at(text: Str, separator: csv.Separator) -> Reading {
  strict = strict_csv(text, separator)
  var reader = csv.reader(strict, separator), lines = List<Line>()
  loop {
    has_row = reader.next() catch e {
      reason = "A quoted cell isn't closed properly."
      return Reading { lines, stopped_by: Mistake { line: e.line, reason } }
    }

    if not has_row { return Reading { lines } }
    cells = reader.row.map(cell => Text(unicode.trim(cell)))
    if cells.all(cell => cell.is_empty()) { continue }
    if lines.size == most_lines {
      reason = "A sheet can have up to {most_lines.with_commas()} lines."
      return Reading { lines, stopped_by: Mistake { line: reader.line, reason } }
    }

    lines.push(Line { number: reader.line, cells })
  }
}

// ## The header

const no_date_column = "The header has no Date column."

fn Sheet.read_header(edit self, header: Line, takers: Map<Text, List<Taker>>) -> List<Column> {
  var columns = List<Column>(), keys = Set<Text>()
  for at, heading in header.cells {
    key = species_key(heading)
    if key != "date" and not takers.has(key) {
      @ignored_columns.push(if heading.is_empty() { "column {at + 1}" } else { heading })
    } else if keys.add(key) {
      content: Content = if key == "date" { :dates } else { :figures(key, takers[key]) }
      columns.push(Column { at, heading, content })
    } else {
      subject = if key == "date" { "the date" } else { "this species" }
      @add_mistake(header.number, "There's already a column for {subject}.", column: heading)
    }
  }

  if not keys.has("date") { @add_mistake(header.number, no_date_column) }
  columns
}

// ## A day's line

// `dated_lines` has the line on which each date so far first came.
fn Sheet.read_line(edit self, line: Line, columns: [Column], edit dated_lines: Map<Date, Int>) {
  date_column = columns.first_where(column => column.content is :dates)
  day = if date_column is some(column) { Date.parse(line.cell(column)) } else { none }
  for column in columns {
    cell = line.cell(column)
    problem = match column.content {
      :dates => date_problem(cell, day, dated_lines)
      :figures(_, _) if cell.is_empty() => none
      :figures(species, takers) => @add_figure(cell, species, takers, day)
    }

    if problem is some(reason) { @add_mistake(line.number, reason, column: column.heading) }
  }

  if day is some(date) { _ = dated_lines.get_or_insert(date, line.number) }
}

fn date_problem(cell: Str, day: Date?, dated_lines: Map<Date, Int>) -> Text? {
  if cell.is_empty() { return "The date is missing." }
  date = day else return "This isn't a date that's written like 2027-03-05."
  earlier_line = try dated_lines.get(date)
  "{date} is also on line {earlier_line}."
}

// Returns what's wrong with the figure, if anything. `day` is none if the line has no good date.
fn Sheet.add_figure(edit self, cell: Str, species: Str, takers: [Taker], day: Date?) -> Text? {
  fish = parse_figure(cell) else return "This isn't a whole number from 0 to 10,000,000."
  date = try day
  if takers.first_where(it => it.terms.covers(date) and date > it.today) is some(taker) {
    return "{date} hasn't begun at the station for {taker.terms.title()}."
  }

  if not takers.any(it => it.terms.covers(date)) { @skipped_count += 1 }
  @figures[(species, date)] = fish
  none
}

// Commas have to be just where thousands put them, since 2,5 or 0,250 may be a decimal.
fn parse_figure(cell: Str) -> Fish? {
  fish = try Fish.of(try cell.replace(",", "").parse_digits(10))
  if cell.has(',') and cell != fish.with_commas() { none } else { fish }
}
