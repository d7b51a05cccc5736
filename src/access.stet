// Who may see and do what. Queries and mutations get their pools from here, and an export that
// takes `Staff` is only for technicians and admins.
import calls
import server/backend { Staff, User }
import ./contest { Contest, Phase }
import ./roles { Role }
import ./state { Pool, State }

fn find(db: State, id: Str) -> Pool {
  db.pools.get(id) else fail calls.not_found("There's no such pool.")
}

pub fn pool_to_manage(db: State, _staff: Staff, id: Str) -> Pool { find(db, id) }

pub fn may_manage(user: User) -> Bool { user.role >= Role.technician.rank() }

// Everyone who is signed in may see every pool.
pub fn contest(db: State, _user: User, id: Str, now: Moment) -> Contest {
  Contest(db, id, find(db, id), now)
}

// Returns every pool, in the order in which their seasons start.
pub fn contests(db: State, _user: User, now: Moment) -> List<Contest> {
  all = db.pools.all().map(row => Contest(db, row.key(), row.value(), now))
  all.sorted_by(pool => pool.terms.first_day)
}

// Returns why this player may not claim or move, or none if they may. The page is sent the answer,
// so it offers only what the server would allow.
pub fn pick_refusal(pool: Contest, player_id: Str) -> Text? {
  is_too_late_to_join = not pool.board.guesses.has(player_id)
    and pool.terms.last_day_to_join is some(last_day)
    and pool.today > last_day

  pick_rules(pool.phase, is_too_late_to_join)
}

table pick_rules(phase: Phase, is_too_late_to_join: Bool) -> Text? {
  :decided    | _     => "The target has been reached, so nobody can claim or move."
  :fell_short | _     => "The season is over."
  :open       | true  => "The last day to join this pool has passed."
  :open       | false => none
}
