// Entering and correcting the daily counts.
import calls { Edit }
import time { Date }
import server/backend { Staff, Tx }
import ../share/run { Fish }
import ./access
import ./state { Count, Entry, State }

// This is only for a day that has no count, so that one technician can't overwrite another's
// without seeing it.
export mutation enter(
  staff: Staff,
  edit db: State,
  edit tx: Tx,
  pool_id: Text,
  day: Date,
  fish: Fish,
) {
  pool = access.pool_to_manage(db, staff, pool_id)
  if not pool.terms.covers(day) {
    fail calls.invalid("That day is outside the season.", field: "day")
  }

  if day > pool.today(tx.now) {
    fail calls.invalid("That day hasn't begun at the station.", field: "day")
  }

  if db.counts.get((pool_id, day)) is some(count) {
    fail calls.invalid(
      "That day already has a count of {count.latest.fish}. You can correct it under Daily counts.",
      field: "day",
    )
  }

  db.counts.insert((pool_id, day), Count { latest: new_entry(tx, fish) })
}

export mutation correct(
  staff: Staff,
  edit db: State,
  edit tx: Tx,
  pool_id: Text,
  day: Date,
  change: Edit<Fish>,
) -> Fish {
  _ = access.pool_to_manage(db, staff, pool_id)
  count = db.counts.get((pool_id, day)) else fail calls.not_found("That day has no count yet.")
  fish = change.over(count.latest.fish)
  if fish != count.latest.fish {
    db.counts.put((pool_id, day), count.corrected_to(new_entry(tx, fish)))
  }

  fish
}

fn new_entry(tx: Tx, fish: Fish) -> Entry { Entry { fish, technician_id: tx.user_id, at: tx.now } }
