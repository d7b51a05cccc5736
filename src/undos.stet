// Undoing a move that was made by mistake. Every reason for refusing an undo is in this file.
import calls
import time
import time { Date }
import server/backend { Tx, User }
import ./access
import ./account
import ./board { Pick }
import ./contest { Contest }
import ./scoring
import ./state { State }
import ./verdict { Ledger, saved_ledger }

// A move, with its number among the pool's picks.
pub data Move { number: Size, from: Date, to: Date, made_on: Date, at: Moment }

// `number` is that of the move that the page showed. So a screen that's out of date can't undo a
// later one.
export mutation undo_move(user: User, edit db: State, edit tx: Tx, pool_id: Text, number: Int) {
  // The rules would all hold if every undo were refused, so this says just when one is accepted.
  claim succeeds
    == (saved_ledger(old db, pool_id) is some(ledger)
      and may_undo(ledger, tx.user_id, number, tx.now))

  // It saves one pick, which gives back what the move took, and takes nothing from anyone else.
  spec key = (pool_id, (old db).picks.count_under(pool_id))
  claim if succeeds { db.picks.differs_only_at((old db).picks, key) }
  claim if succeeds {
    saved_ledger(old db, pool_id) is some(was)
      and db.picks.row(key) is some(saved)
      and saved.player_id == tx.user_id
      and gives_back(was, number, saved)
  }

  contest = access.contest(db, user, pool_id, tx.now)
  latest = move_to_undo(db, contest, tx.user_id, number, tx.now)
  if not contest.terms.covers(latest.from) {
    panic("only a guess that's in the season can be saved")
  }

  undo = Pick {
    player_id: tx.user_id,
    day: latest.from,
    made_on: contest.today,
    at: tx.now,
    is_undo: true,
  }

  proof an_undo_cancels_its_move(contest.ledger(), number, undo)
  db.picks.insert((pool_id, db.picks.count_under(pool_id)), undo)
}

// `points` are those that the player would have again. The page is sent the time that's left, since
// its own clock may be wrong.
pub data UndoOffer { latest: Move, points: Int, time_left: time.Milliseconds, obstacle: Text? }

// Returns none unless the pool is open, and this player has a move that's still in time to undo.
pub fn undo_offer(db: State, contest: Contest, player_id: Str, now: Moment) -> UndoOffer? {
  // The page offers just the undo that the server would accept.
  claim every number: Int {
    may_undo(contest.ledger(), player_id, number, now)
      == (result is some(offer) and offer.latest.number == number and offer.obstacle is none)
  }

  // It names the day and the points that the player had before the move.
  claim if result is some(offer) {
    contest.ledger().before_pick(offer.latest.number).day_of(player_id) == offer.latest.from
      and contest.ledger().before_pick(offer.latest.number).playing_for(player_id) == offer.points
  }

  if contest.phase is :decided | :called_off { return none }
  latest = try latest_move(contest, player_id)
  time_left = try latest.time_left_to_undo(now)
  points = scoring.points(contest.terms.prize, contest.board.guesses[player_id].moves - 1)
  UndoOffer { latest, points, time_left, obstacle: obstacle_to(db, contest, latest) }
}

// ## Why an undo is refused

// Returns the move that has this number, if the player may undo it now.
fn move_to_undo(db: State, contest: Contest, player_id: Str, number: Int, now: Moment) -> Move {
  if contest.picks.get(number)?.player_id != player_id {
    fail calls.forbidden("You can only undo a move of your own.")
  }

  if latest_move(contest, player_id) is not some(latest) or latest.number != number {
    fail calls.invalid(why_not_latest_move(contest.picks, number))
  }

  if latest.time_left_to_undo(now) is none {
    fail calls.invalid("A move can only be undone in the five minutes after it.")
  }

  if obstacle_to(db, contest, latest) is some(reason) { fail calls.invalid(reason) }
  latest
}

// Returns none unless the last thing that this player did was to move.
fn latest_move(contest: Contest, player_id: Str) -> Move? {
  number = try contest.picks.find_last_where(pick => pick.player_id == player_id)
  latest = contest.picks[number]
  if latest.is_undo { return none }
  left = try contest.picks[..number].last_where(pick => pick.player_id == player_id)
  Move { number, from: left.day, to: latest.day, made_on: latest.made_on, at: latest.at }
}

// This is for a pick that isn't its player's latest move.
fn why_not_latest_move(picks: [Pick], number: Int) -> Text {
  asked = picks[number]
  if picks.find_where(pick => pick.player_id == asked.player_id) == number {
    return "A first claim can't be undone."
  }

  if asked.is_undo { return "An undo can't be undone." }
  next = picks[number + 1..].first_where(pick => pick.player_id == asked.player_id)
  if next?.is_undo == true { return "You've already undone that move." }
  "You've moved again since, so that move can't be undone."
}

const time_to_undo = 5m

// Returns none once it's too late. A clock that's been put back to before the move can't tell how
// long ago that was, so it gives none too.
fn Move.time_left_to_undo(self, now: Moment) -> Duration? {
  age = now - @at
  if 0s <= age < time_to_undo { time_to_undo - age } else { none }
}

// Returns what has happened since the move that stops its undo, if anything.
fn obstacle_to(db: State, contest: Contest, latest: Move) -> Text? {
  if contest.phase is :called_off { return "This pool has been called off." }
  if contest.phase is :decided {
    return "The target has been reached, so nobody can undo a move."
  }

  owner_id = try contest.board.owner_of(latest.from)
  "{account.name_of(db, owner_id)} now has the day that you left, so your move can't be undone."
}

// ## What an undo has to do

spec fn may_undo(ledger: Ledger, player_id: Str, number: Int, now: Moment) -> Bool {
  not ledger.is_called_off
    and ledger.target_day() is none
    and ledger.picks.get(number) is some(pick)
    and pick.player_id == player_id
    and not pick.is_undo
    and (every later in number + 1..ledger.picks.size {
      ledger.picks[later].player_id != player_id
    })
    and pick.at <= now
    and now - pick.at < 5m
    and ledger.before_pick(number).day_of(player_id) is some(left)
    and every anyone: Text { ledger.day_of(anyone) != left }
}

// With the undo, its player stands just as they did before the move, and the others as they do now.
spec fn gives_back(was: Ledger, number: Int, undo: Pick) -> Bool {
  ledger = Ledger { ..was, picks: was.picks + [undo] }
  has_same_guess(ledger, was.before_pick(number), undo.player_id) and every other: Text {
    other == undo.player_id or has_same_guess(ledger, was, other)
  }
}

spec fn has_same_guess(one: Ledger, other: Ledger, player_id: Str) -> Bool {
  one.day_of(player_id) == other.day_of(player_id)
    and one.moves_of(player_id) == other.moves_of(player_id)
    and one.playing_for(player_id) == other.playing_for(player_id)
}

proof fn an_undo_cancels_its_move(was: Ledger, number: Int, undo: Pick) {
  require may_undo(was, undo.player_id, number, undo.at)
  require undo.is_undo and undo.day == was.before_pick(number).day_of(undo.player_id)

  claim gives_back(was, number, undo)

  prove identical(was.picks, was.picks[..number] + [was.picks[number]] + was.picks[number + 1..])
}
