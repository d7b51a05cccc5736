// Undoing a move that was made by mistake.
import calls
import time
import server/backend { Tx, User }
import ./access
import ./account
import ./board { Pick }
import ./contest { Contest, Move }
import ./scoring
import ./state { State }

// `number` is that of the move that the page showed. So a screen that's out of date can't undo a
// later one.
export mutation undo_move(user: User, edit db: State, edit tx: Tx, pool_id: Text, number: Int) {
  contest = access.contest(db, user, pool_id, tx.now)
  latest = access.move_to_undo(contest, tx.user_id, number)
  if latest.time_left_to_undo(tx.now) is none {
    fail calls.invalid("A move can only be undone in the five minutes after it.")
  }

  if obstacle_to(db, contest, latest) is some(reason) { fail calls.invalid(reason) }
  undo = Pick {
    player_id: tx.user_id,
    day: latest.from,
    made_on: contest.today,
    at: tx.now,
    is_undo: true,
  }

  db.picks.insert((pool_id, db.picks.count_under(pool_id)), undo)
}

// `points` are those that the player would have again. The page is sent the time that's left, since
// its own clock may be wrong.
pub data UndoOffer { latest: Move, points: Int, time_left: time.Milliseconds, obstacle: Text? }

// Returns none unless the pool is open, and this player has a move that's still in time to undo.
pub fn offer_to(db: State, contest: Contest, player_id: Str, now: Moment) -> UndoOffer? {
  if contest.phase is :decided | :called_off { return none }
  latest = try contest.latest_move(player_id)
  time_left = try latest.time_left_to_undo(now)
  points = scoring.points(contest.terms.prize, contest.board.guesses[player_id].moves - 1)
  UndoOffer { latest, points, time_left, obstacle: obstacle_to(db, contest, latest) }
}

// Returns what has happened since the move that stops its undo, if anything.
fn obstacle_to(db: State, contest: Contest, latest: Move) -> Text? {
  if contest.phase is :called_off { return "This pool has been called off." }
  if contest.phase is :decided {
    return "The target has been reached, so nobody can undo a move."
  }

  owner_id = try contest.board.owner_of(latest.from)
  "{account.name_of(db, owner_id)} now has the day that you left, so your move can't be undone."
}
