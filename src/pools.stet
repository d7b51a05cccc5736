// Opening a pool, changing its terms, and calling it off.
import calls { Edit }
import time { Date }
import tzdata
import unicode
import server/backend { Staff, Tx }
import ../share/run
import ../share/terms { Species, Terms }
import ./access
import ./state { Pool, Revision, State }

const longest_season = 366  // in days

export query zones(_: Staff) -> List<Text> { tzdata.names() }

// Returns the new pool's id.
export mutation open(_: Staff, edit db: State, edit tx: Tx, terms: Terms) -> Text {
  id = tx.new_id()
  db.pools.insert(id, Pool { terms: checked(terms) })
  id
}

export mutation update(
  staff: Staff,
  edit db: State,
  edit tx: Tx,
  id: Text,
  change: Edit<Terms>,
) -> Terms {
  pool = access.pool_to_manage(db, staff, id)
  saved = pool.terms
  terms = checked(change.over(saved))
  if db.has_picks(id) and terms.stakes() != saved.stakes() {
    fail calls.invalid(
      "Someone has claimed a day, so the target, the prize and the time zone are fixed."
    )
  }

  if (db.has_picks(id) or db.has_counts(id)) and not terms.covers_season_of(saved) {
    fail calls.invalid("This pool has guesses or counts, so its season can only get longer.")
  }

  if db.has_picks(id) and terms.last_day_to_join != saved.last_day_to_join {
    check_new_deadline(saved, terms, pool.today(tx.now))
  }

  revise(edit db, tx, id, pool, Pool { terms })
  terms
}

// Technicians can play too, so they can't let themselves in late, or backdate a closing.
fn check_new_deadline(saved: Terms, terms: Terms, today: Date) {
  if saved.is_closed_to_newcomers(today) {
    fail calls.invalid(
      "The last day to join has passed, so it can't change.",
      field: "last_day_to_join",
    )
  }

  if terms.is_closed_to_newcomers(today) {
    fail calls.invalid(
      "Someone has claimed a day, so choose today or later.",
      field: "last_day_to_join",
    )
  }
}

// For a pool that was opened by mistake, or whose weir has washed out.
export mutation call_off(staff: Staff, edit db: State, edit tx: Tx, id: Text) {
  pool = access.pool_to_call_off(db, staff, id)
  if run.total(db.daily_counts(id)) >= pool.terms.target {
    fail calls.invalid("The target has been reached, so the result stands.")
  }

  revise(edit db, tx, id, pool, Pool { ..pool, is_called_off: true })
}

// Saves a change to a pool, and puts it in the pool's history.
fn revise(edit db: State, tx: Tx, id: Str, from: Pool, to: Pool) {
  if to == from { return }
  db.pools.put(id, to)
  revision = Revision { from, to, editor_id: tx.user_id, at: tx.now }
  db.revisions.insert((id, db.revisions.count_under(id)), revision)
}

// Returns the terms as they should be saved, or refuses them at the field that's wrong.
fn checked(terms: Terms) -> Terms {
  if terms.last_day < terms.first_day {
    fail calls.invalid("The season can't end before it starts.", field: "last_day")
  }

  if terms.day_count() > longest_season {
    fail calls.invalid("A season can last a year at most.", field: "last_day")
  }

  if tzdata.load(terms.zone) is none {
    fail calls.invalid("Choose a time zone from the list.", field: "zone")
  }

  species = Species.of(unicode.trim(terms.species))
    else fail calls.invalid("Name a species.", field: "species")

  Terms { ..terms, species }
}
