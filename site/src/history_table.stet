// Every claim, move, undo, count, correction and edit in a pool.
import fields
import locale
import time { Date }
import extra/data_table { DataTable }
import ../../share/terms { Terms }
import ../../src/history
import ../../src/history { Deed, Event }
import ./wording
import ./wording { day }

data Line { id: Text, at: Moment, name: Text, deed: Text, is_set_aside: Bool }

Line is fields.Fields

fn Line.new(event: Event) -> Line {
  Event { id, at, name, deed, is_set_aside, is_undone, is_from_sheet } = event
  source = if is_from_sheet { ", from a sheet" } else { "" }
  mark = if is_undone { " (undone)" } else { "" }
  Line { id, at, name, deed: describe(deed) + source + mark, is_set_aside }
}

fn describe(deed: Deed) -> Text {
  match deed {
    :claimed(date) => "Claimed {day(date)}"
    :moved(from, to) => "Moved from {day(from)} to {day(to)}"
    :undid(date) => "Undid a move, and went back to {day(date)}"
    :counted(date, fish) => "Counted {fish.with_commas()} fish for {day(date)}"
    :corrected(date, from, to) =>
      "Corrected {day(date)} from {from.with_commas()} to {to.with_commas()} fish"
    :edited(from, to) => "Changed {differences(from, to).join("; ")}"
    :called_off => "Called off the pool"
  }
}

// The dates have their years, since an edit may change only that.
fn differences(from: Terms, to: Terms) -> List<Text> {
  // A new term won't compile until it's listed here.
  Terms { species, first_day, last_day, last_day_to_join, target, prize, zone } = to
  [
    difference("species", from.species, species, name => name),
    difference("start", from.first_day, first_day, date => locale.date(date)),
    difference("end", from.last_day, last_day, date => locale.date(date)),
    difference("last day to join", from.last_day_to_join, last_day_to_join, date_or_none),
    difference("target", from.target, target, fish => "{fish.with_commas()} fish"),
    difference("prize", from.prize, prize, amount => wording.points(amount)),
    difference("time zone", from.zone, zone, name => name),
  ].filter_map(it => it)
}

fn difference<T: Equal>(term: Str, from: T, to: T, show: fn(T) -> Text) -> Text? {
  if from == to { none } else { "the {term} from {show(from)} to {show(to)}" }
}

fn date_or_none(date: Date?) -> Text { date.map(it => locale.date(it)) else "none" }

pub view HistoryTable(pool_id: Text) {
  live events = Server.history.of_pool(pool_id)
  live columns = [
    data_table.column("deed", "What", cell_class: "wrap"),
    data_table.column("name", "Who", filter: true),
    data_table.column("at", "When"),
  ]
  live table = data_table.table(@events.map(all => all.map(Line.new)), line => line.id, @columns)

  <DataTable table={@table} label="What has happened" empty="Nothing has happened yet.">
    view cell(line, field) {
      match field {
        "at" => "{locale.date_time(line.at)}"
        "deed" if line.is_set_aside => <span>
          <del>{line.deed}</del>" (set aside, since it wasn't made before the target's day)"
        </span>
        else => "{@table.cell_text(line, field)}"
      }
    }
  </DataTable>
}
