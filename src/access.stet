// Who may see and do what. Queries and mutations get their pools from here, and an export that
// takes `Staff` is only for technicians and admins. The rules of play are the same for every role,
// and are in picks.stet and undos.stet.
import calls
import server/backend { Staff, User }
import ./contest { Contest }
import ./roles { Role }
import ./state { Pool, State }
import ./verdict { saved_ledger }

fn find(db: State, id: Str) -> Pool {
  db.pools.get(id) else fail calls.not_found("There's no such pool.")
}

pub fn pool_to_manage(db: State, _staff: Staff, id: Str) -> Pool {
  pool = find(db, id)
  if pool.is_called_off { fail calls.invalid("This pool has been called off.") }
  pool
}

pub fn pool_to_call_off(db: State, staff: Staff, id: Str) -> Pool {
  if staff.role < Role.admin.rank() { fail calls.forbidden("Only an admin can call off a pool.") }
  pool_to_manage(db, staff, id)
}

// Returns every pool with its id, in the order in which they were opened.
pub fn pools_for_sheet(db: State, _staff: Staff) -> List<(Text, Pool)> { db.pools.all().to_list() }

pub fn may_manage(user: User, pool: Contest) -> Bool {
  user.role >= Role.technician.rank() and pool.phase is not :called_off
}

// Everyone who is signed in may see every pool.
pub fn contest(db: State, _user: User, id: Str, now: Moment) -> Contest {
  Contest(db, id, find(db, id), now)
}

// Returns every pool, in the order in which their seasons start.
pub fn contests(db: State, _user: User, now: Moment) -> List<Contest> {
  // Each saved pool comes just once.
  claim every pool in result { pool.ledger() == saved_ledger(db, pool.id) }
  claim every id: Text {
    db.pools.row(id) is none or any pool in result { pool.id == id }
  }

  claim result.all_distinct(pool => pool.id)

  all = db.pools.all().to_list().map(((id, pool)) => Contest(db, id, pool, now))
  prove all.all_distinct(pool => pool.id)
  all.sorted_by(pool => pool.terms.first_day)
}
