// The standings, for all time or for one season or species.
import icons { Icon }
import extra/data_table
import ../../src/standings
import ../../src/standings { Standing }
import ./layout { Shell }
import ./player_table { PlayerName }
import ./wording

view StandingsScreen(
  edit season: Int? = none,
  edit species: Text? = none,
) at "/standings" in Shell {
  live found = await Server.standings.of(@season, @species)
  live leaders = @found.rows.filter(row => row.rank <= 3 and row.points > 0)

  <title>"Standings"</title>
  <header>
    <hgroup>
      <h1>"Standings"</h1><p>"Each pool's winner keeps the points that they were playing for."</p>
    </hgroup>
    <div class="row">
      <select aria-label="Season" value={edit @season}>
        <option value="">"All seasons"</option>
        for year in @found.seasons { <option value={year}>"{year}"</option> }
      </select>
      <select aria-label="Species" value={edit @species}>
        <option value="">"All species"</option>
        for name in @found.species { <option value={name}>{name}</option> }
      </select>
    </div>
  </header>
  if not @leaders.is_empty() {
    <ol class="leaders" aria-label="Leaders">
      for leader in @leaders { <Leader leader={leader}/> }
    </ol>
  }
  <StandingsTable rows={@found.rows}/>
}

view Leader(leader: Standing) {
  <li class="card" class.first={leader.rank == 1}>
    <Icon name={if leader.rank == 1 { icons.trophy } else { icons.medal }} class="medal"/>
    <div>
      <strong>{leader.name}</strong>
      <p>"{wording.ordinal(leader.rank)} · {wording.points(leader.points)}"</p>
    </div>
  </li>
}

view StandingsTable(rows: List<Standing>) {
  live columns = [
    data_table.column("name", "Player", width: 340),
    data_table.column("points", "Points", cell_class: "card-top"),
    data_table.column("wins", "Wins"),
    data_table.column("played", "Pools", cell_class: "wide-only"),
    data_table.column("moves", "Moves", cell_class: "wide-only"),
    data_table.column("average_miss", "Average miss"),
  ]
  live table = data_table.table(rows, row => row.id, @columns, is_paged: false)

  <data_table.Table table={@table} label="Points by player" empty="No pool has been won yet.">
    view cell(row, field) {
      match field {
        "name" => {
          <span class="rank">"{row.rank}"</span>
          " "
          <PlayerName name={row.name} is_me={row.is_me}/>
        }
        "points" => <b>{row.points.with_commas()}</b>
        "average_miss" => "{row.average_miss.to_fixed(1)} days"
        else => "{@table.cell_text(row, field)}"
      }
    }
  </data_table.Table>
}
