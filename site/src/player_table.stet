// The chart's lanes as a table, with each player's moves and points.
import avatar { Avatar }
import extra/data_table
import ../../src/reports { Outlook, Player }
import ./wording

pub view PlayerTable(players: List<Player>) {
  live columns = [
    data_table.column("name", "Player", width: 300),
    data_table.column("day", "Guess"),
    data_table.column("nearest", "Nearest on", has_data: false),
    data_table.column("moves", "Moves"),
    data_table.column("points", "Playing for"),
    data_table.column("outlook", "Outlook", cell_class: "card-top"),
  ]
  live table =
    data_table.table(players, player => player.id, @columns, default_sort: "day", is_paged: false)

  <data_table.Table table={@table} label="Guesses" empty="Nobody has claimed a day.">
    view cell(player, field) {
      match field {
        "name" => <PlayerName name={player.name} is_me={player.is_me}/>
        "day" => "{wording.day(player.day)}"
        "nearest" => "{wording.stretch(player.stretch)}"
        "points" => "{wording.points(player.points)}"
        "outlook" => <OutlookBadge outlook={player.outlook}/>
        else => "{@table.cell_text(player, field)}"
      }
    }
  </data_table.Table>
}

pub view PlayerName(name: Str, is_me: Bool) {
  <span class="player" class.is-me={is_me}>
    <Avatar name={name} class="wide-only"/><span>" {name}"</span>
  </span>
}

view OutlookBadge(outlook: Outlook) {
  match outlook {
    :won => <span class="badge primary">"Won"</span>
    :in_the_running => <span class="badge success">"In the running"</span>
    :passed => <span class="badge warning">"Passed by"</span>
    :lost => <span class="badge">"Missed"</span>
  }
}
