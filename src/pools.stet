// Opening a pool.
import calls
import tzdata
import unicode
import server/backend { Staff, Tx }
import ../share/terms { Species, Terms }
import ./state { Pool, State }

const longest_season = 366

export query zones(_: Staff) -> List<Text> { tzdata.names() }

// Returns the new pool's id.
export mutation open(_: Staff, edit db: State, edit tx: Tx, terms: Terms) -> Text {
  id = tx.new_id()
  db.pools.insert(id, Pool { terms: checked(terms) })
  id
}

// Returns the terms as they should be saved, or refuses them at the field that's wrong.
fn checked(terms: Terms) -> Terms {
  if terms.last_day < terms.first_day {
    fail calls.invalid("The season can't end before it starts.", field: "last_day")
  }

  if terms.day_count() > longest_season {
    fail calls.invalid("A season can last a year at most.", field: "last_day")
  }

  if tzdata.load(terms.zone) is none {
    fail calls.invalid("Choose a time zone from the list.", field: "zone")
  }

  species = Species.of(unicode.trim(terms.species))
    else fail calls.invalid("Name a species.", field: "species")

  Terms { ..terms, species }
}
