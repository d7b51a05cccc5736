// Every claim, move, count and correction in a pool.
import fields
import locale
import extra/data_table { DataTable }
import ../../src/history
import ../../src/history { Deed, Event }
import ./wording { day }

data Line { id: Text, at: Moment, name: Text, deed: Text, is_set_aside: Bool }

Line is fields.Fields

fn Line.new(event: Event) -> Line {
  Event { id, at, name, deed, is_set_aside } = event
  Line { id, at, name, deed: describe(deed), is_set_aside }
}

fn describe(deed: Deed) -> Text {
  match deed {
    :claimed(date) => "Claimed {day(date)}"
    :moved(from, to) => "Moved from {day(from)} to {day(to)}"
    :counted(date, fish) => "Counted {fish.with_commas()} fish for {day(date)}"
    :corrected(date, from, to) =>
      "Corrected {day(date)} from {from.with_commas()} to {to.with_commas()} fish"
  }
}

pub view HistoryTable(pool_id: Text) {
  live events = Server.history.of_pool(pool_id)
  live columns = [
    data_table.column("deed", "What", cell_class: "wrap"),
    data_table.column("name", "Who", filter: true),
    data_table.column("at", "When"),
  ]
  live table = data_table.table(@events.map(all => all.map(Line.new)), line => line.id, @columns)

  <DataTable table={@table} label="What has happened" empty="Nothing has happened yet.">
    view cell(line, field) {
      match field {
        "at" => "{locale.date_time(line.at)}"
        "deed" if line.is_set_aside => <span>
          <del>{line.deed}</del>" (set aside, since it wasn't made before the target's day)"
        </span>
        else => "{@table.cell_text(line, field)}"
      }
    }
  </DataTable>
}
