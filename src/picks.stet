// Claiming a day, and moving to another.
import calls { Seen }
import time { Date }
import server/backend { Tx, User }
import ./access
import ./account
import ./board { Pick }
import ./contest { Contest, Offer }
import ./state { State }
import ./verdict { Ledger, saved_ledger }

// `seen` is what the player agreed to. So a screen that's out of date can't turn a free claim into
// a move, or charge more for a move than it showed.
export mutation take_day(
  user: User,
  edit db: State,
  edit tx: Tx,
  pool_id: Text,
  day: Date,
  seen: Seen<Offer>,
) {
  // The rules would all hold if every pick were refused, so this says just when one is accepted.
  claim succeeds
    == (saved_ledger(old db, pool_id) is some(ledger)
      and (old db).pools.row(pool_id) is some(pool)
      and may_take(ledger, tx.user_id, day, pool.today(tx.now), seen.value))

  // It saves the one pick that was asked for.
  spec key = (pool_id, (old db).picks.count_under(pool_id))
  claim if succeeds {
    db.picks.row(key)?.day == day
      and db.picks.row(key)?.is_undo == false
      and db.picks.differs_only_at((old db).picks, key)
  }

  contest = access.contest(db, user, pool_id, tx.now)
  if access.pick_refusal(contest, tx.user_id) is some(reason) { fail calls.invalid(reason) }
  seen.check_unchanged(
    contest.offer_to(tx.user_id),
    message: "Your guess or the stakes have changed since you looked. Check them, and choose again.",
  )

  check_day(db, contest, day)
  pick = Pick { player_id: tx.user_id, day, made_on: contest.today, at: tx.now }
  db.picks.insert((pool_id, db.picks.count_under(pool_id)), pick)
}

fn check_day(db: State, contest: Contest, day: Date) {
  claim succeeds
    == (contest.terms.first_day <= day <= contest.terms.last_day
      and day > contest.today
      and contest.board.owner_of(day) is none)

  if not contest.terms.covers(day) { fail calls.invalid("That day is outside the season.") }
  if day <= contest.today {
    fail calls.invalid("That day has already begun at the station. Choose a later one.")
  }

  if contest.board.owner_of(day) is some(owner_id) {
    fail calls.invalid("{account.name_of(db, owner_id)} already has that day. Choose another.")
  }
}

spec fn may_take(ledger: Ledger, player_id: Str, day: Date, today: Date, agreed: Offer) -> Bool {
  has_joined = ledger.day_of(player_id) is not none
  not ledger.is_called_off
    and ledger.target_day() is none
    and (has_joined or ledger.terms.last_day_to_join is not some(deadline) or today <= deadline)
    and ledger.moves_used_by(player_id) < 366
    and ledger.terms.first_day <= day <= ledger.terms.last_day
    and day > today
    and (every anyone: Text { ledger.day_of(anyone) != day })
    and agreed.agrees_with(ledger, player_id)
}
