// Claiming a day, and moving to another. Every reason for refusing either is in this file.
import calls { Seen }
import time { Date }
import server/backend { Tx, User }
import ./access
import ./account
import ./board { Pick }
import ./contest { Contest, Phase }
import ./scoring
import ./state { State }
import ./verdict { Ledger, saved_ledger }

// What a player's next pick would mean: the day they'd give up, and the points they'd play for.
pub data PickOffer { held_day: Date?, points: Int, target: Int }

// `seen` is what the player agreed to. So a screen that's out of date can't turn a free claim into
// a move, or charge more for a move than it showed.
export mutation take_day(
  user: User,
  edit db: State,
  edit tx: Tx,
  pool_id: Text,
  day: Date,
  seen: Seen<PickOffer>,
) {
  // The rules would all hold if every pick were refused, so this says just when one is accepted.
  claim succeeds
    == (saved_ledger(old db, pool_id) is some(ledger)
      and (old db).pools.row(pool_id) is some(pool)
      and may_take(ledger, tx.user_id, day, pool.today(tx.now), seen.value))

  // It saves the one pick that was asked for.
  spec key = (pool_id, (old db).picks.count_under(pool_id))
  claim if succeeds {
    db.picks.row(key)?.day == day
      and db.picks.row(key)?.is_undo == false
      and db.picks.differs_only_at((old db).picks, key)
  }

  contest = access.contest(db, user, pool_id, tx.now)
  if pick_refusal(contest, tx.user_id) is some(reason) { fail calls.invalid(reason) }
  seen.check_unchanged(
    pick_offer(contest, tx.user_id),
    message: "Your guess or the stakes have changed since you looked. Check them, and choose again.",
  )

  if day_refusal(db, contest, day) is some(reason) { fail calls.invalid(reason) }
  pick = Pick { player_id: tx.user_id, day, made_on: contest.today, at: tx.now }
  db.picks.insert((pool_id, db.picks.count_under(pool_id)), pick)
}

pub fn pick_offer(contest: Contest, player_id: Str) -> PickOffer {
  claim result.agrees_with(contest.ledger(), player_id)

  held = contest.board.guesses.get(player_id)
  moves = if held is some(guess) { guess.moves + 1 } else { 0 }
  points = scoring.points(contest.terms.prize, moves)
  PickOffer { held_day: held?.day, points, target: contest.terms.target }
}

// ## Why a claim or a move is refused

// Moves cost nothing once a player's points are gone, but each is kept for good. This is one for
// each day of the longest season.
const most_moves = 366

// Returns why this player may not take any day, or none if they may. The page is sent the answer,
// so it offers only what the server would allow.
pub fn pick_refusal(contest: Contest, player_id: Str) -> Text? {
  is_too_late_to_join =
    not contest.board.guesses.has(player_id) and contest.terms.is_closed_to_newcomers(contest.today)

  // The first claim isn't a move, and a move that's undone is still used up.
  moves_used = contest.picks.count(pick => pick.player_id == player_id and not pick.is_undo) - 1
  is_out_of_moves = moves_used >= most_moves
  is_last_day = contest.today == contest.terms.last_day
  pick_rules(contest.phase, is_last_day, is_too_late_to_join, is_out_of_moves)
}

table pick_rules(
  phase: Phase,
  is_last_day: Bool,
  is_too_late_to_join: Bool,
  is_out_of_moves: Bool,
) -> Text? {
  :decided    | _    | _    | _    => "The target has been reached, so nobody can claim or move."
  :called_off | _    | _    | _    => "This pool has been called off."
  :fell_short | _    | _    | _    => "The season is over."
  :open       | true | _    | _    => "The season ends today, so there's no day left to choose."
  :open       | _    | true | _    => "The last day to join this pool has passed."
  :open       | _    | _    | true => "You've made all the moves that one pool allows."
  :open       | _    | _    | _    => none
}

// Returns why nobody may take this day, or none if it's free and still to come.
fn day_refusal(db: State, contest: Contest, day: Date) -> Text? {
  claim (result is none)
    == (contest.terms.first_day <= day <= contest.terms.last_day
      and day > contest.today
      and contest.board.owner_of(day) is none)

  if not contest.terms.covers(day) { return "That day is outside the season." }
  if day <= contest.today {
    return "That day has already begun at the station. Choose a later one."
  }

  owner_id = try contest.board.owner_of(day)
  "{account.name_of(db, owner_id)} already has that day. Choose another."
}

// ## What a claim or a move has to do

// A first claim plays for the whole prize, and a move for half of what the player has now.
pub spec fn PickOffer.agrees_with(self, ledger: Ledger, player_id: Str) -> Bool {
  @held_day == ledger.day_of(player_id)
    and @points
      == (if @held_day is none { ledger.terms.prize } else { ledger.playing_for(player_id) / 2 })
    and @target == ledger.terms.target
}

spec fn may_take(
  ledger: Ledger,
  player_id: Str,
  day: Date,
  today: Date,
  agreed: PickOffer,
) -> Bool {
  has_joined = ledger.day_of(player_id) is not none
  not ledger.is_called_off
    and ledger.target_day() is none
    and (has_joined or ledger.terms.last_day_to_join is not some(deadline) or today <= deadline)
    and ledger.moves_used_by(player_id) < 366
    and ledger.terms.first_day <= day <= ledger.terms.last_day
    and day > today
    and (every anyone: Text { ledger.day_of(anyone) != day })
    and agreed.agrees_with(ledger, player_id)
}
