// Who may see and do what. Queries and mutations get their pools from here, and an export that
// takes `Staff` is only for technicians and admins.
import calls
import server/backend { Staff }
import ./state { Pool, State }

fn find(db: State, id: Str) -> Pool {
  db.pools.get(id) else fail calls.not_found("There's no such pool.")
}

pub fn pool_to_manage(db: State, _staff: Staff, id: Str) -> Pool { find(db, id) }
