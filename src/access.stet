// Who may see and do what. Queries and mutations get their pools from here, and an export that
// takes `Staff` is only for technicians and admins.
import calls
import server/backend { Staff, User }
import ./contest { Contest, Phase }
import ./roles { Role }
import ./state { Pool, State }
import ./verdict { saved_ledger }

fn find(db: State, id: Str) -> Pool {
  db.pools.get(id) else fail calls.not_found("There's no such pool.")
}

pub fn pool_to_manage(db: State, _staff: Staff, id: Str) -> Pool {
  pool = find(db, id)
  if pool.is_called_off { fail calls.invalid("This pool has been called off.") }
  pool
}

pub fn pool_to_call_off(db: State, staff: Staff, id: Str) -> Pool {
  if staff.role < Role.admin.rank() { fail calls.forbidden("Only an admin can call off a pool.") }
  pool_to_manage(db, staff, id)
}

// Returns every pool with its id, in the order in which they were opened.
pub fn pools_for_sheet(db: State, _staff: Staff) -> List<(Text, Pool)> { db.pools.all().to_list() }

pub fn may_manage(user: User, pool: Contest) -> Bool {
  user.role >= Role.technician.rank() and pool.phase is not :called_off
}

// Everyone who is signed in may see every pool.
pub fn contest(db: State, _user: User, id: Str, now: Moment) -> Contest {
  Contest(db, id, find(db, id), now)
}

// Returns every pool, in the order in which their seasons start.
pub fn contests(db: State, _user: User, now: Moment) -> List<Contest> {
  // Each saved pool comes just once.
  claim every pool in result { pool.ledger() == saved_ledger(db, pool.id) }
  claim every id: Text {
    db.pools.row(id) is none or any pool in result { pool.id == id }
  }

  claim result.all_distinct(pool => pool.id)

  all = db.pools.all().to_list().map(((id, pool)) => Contest(db, id, pool, now))
  prove all.all_distinct(pool => pool.id)
  all.sorted_by(pool => pool.terms.first_day)
}

// Moves cost nothing once a player's points are gone, but each is kept for good. This is one for
// each day of the longest season.
const most_moves = 366

// Returns why this player may not claim or move, or none if they may. The page is sent the answer,
// so it offers only what the server would allow.
pub fn pick_refusal(pool: Contest, player_id: Str) -> Text? {
  is_too_late_to_join =
    not pool.board.guesses.has(player_id) and pool.terms.is_closed_to_newcomers(pool.today)

  // A move that's undone is still used up.
  moves_used = pool.picks.count(pick => pick.player_id == player_id and not pick.is_undo) - 1
  is_out_of_moves = moves_used >= most_moves
  is_last_day = pool.today == pool.terms.last_day
  pick_rules(pool.phase, is_last_day, is_too_late_to_join, is_out_of_moves)
}

table pick_rules(
  phase: Phase,
  is_last_day: Bool,
  is_too_late_to_join: Bool,
  is_out_of_moves: Bool,
) -> Text? {
  :decided    | _    | _    | _    => "The target has been reached, so nobody can claim or move."
  :called_off | _    | _    | _    => "This pool has been called off."
  :fell_short | _    | _    | _    => "The season is over."
  :open       | true | _    | _    => "The season ends today, so there's no day left to choose."
  :open       | _    | true | _    => "The last day to join this pool has passed."
  :open       | _    | _    | true => "You've made all the moves that one pool allows."
  :open       | _    | _    | _    => none
}
