// What the page shows of the pools.
import fields
import time { Date }
import server/backend { Now, User }
import ../share/run
import ../share/run { DailyCount }
import ../share/terms { Terms, species_key }
import ./access
import ./account
import ./contest { Contest, Phase }
import ./picks
import ./picks { PickOffer }
import ./scoring
import ./scoring { Stretch }
import ./state { State }
import ./undos
import ./undos { UndoOffer }
import ./verdict { Ledger, saved_ledger }

// A player has been `passed` if the counts have gone by their stretch, and they could still move.
pub type Outlook = won | in_the_running | passed | lost

pub data Player {
  key id: Text,
  name: Text,
  is_me: Bool,
  day: Date,
  moves: Int,

  // What they'd win, and the days on which they would.
  points: Int,
  stretch: Stretch,
  outlook: Outlook,
}

pub Player is fields.Fields

pub data PoolReport {
  key id: Text,
  terms: Terms,
  today: Date,
  phase: Phase,
  counts: List<DailyCount>,
  target_day: Date?,
  players: List<Player>,  // in the order of their days
  winner: Player?,
  me: Player?,
  picks_set_aside: Int,
  undos_set_aside: Int,  // which are among those picks

  // What the user's next pick would mean, and why they can't make one, if they can't.
  offer: PickOffer,
  refusal: Text?,
  undo: UndoOffer?,
  may_manage: Bool,
}

export query pool(user: User, db: State, now: Now, id: Text) -> PoolReport {
  claim succeeds == (db.pools.row(id) is not none)
  claim if succeeds { result.id == id and result.follows_from_saved(db, user.id) }

  report(db, access.contest(db, user, id, now), user, now)
}

// Gives the pool that starts latest first.
export query all_pools(user: User, db: State, now: Now) -> List<PoolReport> {
  claim succeeds and every shown in result { shown.follows_from_saved(db, user.id) }
  claim succeeds and every id: Text {
    db.pools.row(id) is none or any shown in result { shown.id == id }
  }

  access.contests(db, user, now).reversed().map(contest => report(db, contest, user, now))
}

// The same species' run in an earlier season. Its counts are moved to the same dates of this one,
// and `target_day` is when it reached this pool's target.
pub data EarlierRun { season: Int, counts: List<DailyCount>, target_day: Date? }

// Gives the latest such run that has any counts.
export query earlier_run(user: User, db: State, now: Now, id: Text) -> EarlierRun? {
  terms = access.contest(db, user, id, now).terms
  earlier = try access.contests(db, user, now).last_where(other => {
    species_key(other.terms.species) == species_key(terms.species)
      and other.terms.season() < terms.season()
      and other.phase is not :called_off
      and not other.counts.is_empty()
  })

  EarlierRun {
    season: earlier.terms.season(),
    counts: moved_to(terms, earlier),
    target_day: run.target_day(earlier.counts, terms.target),
  }
}

// A winter's counting may begin on either side of New Year, so two seasons' numbers can be a year
// out from their runs. This takes the shift that puts the most counts in the season.
fn moved_to(terms: Terms, earlier: Contest) -> List<DailyCount> {
  gap = terms.season() - earlier.terms.season()
  shifted = [gap, gap - 1, gap + 1].map(years => years_later(earlier.counts, years))
  shifted.max_by(counts => counts.count(it => terms.covers(it.day))) else panic("there are three")
}

fn years_later(counts: [DailyCount], years: Int) -> List<DailyCount> {
  counts.filter_map(count => DailyCount { ..count, day: try count.day.plus_months(12 * years) })
}

fn report(db: State, contest: Contest, user: User, now: Moment) -> PoolReport {
  claim result.id == contest.id and result.agrees_with(contest.ledger(), user.id)

  players = players_in(db, contest, user.id)
  PoolReport {
    id: contest.id,
    terms: contest.terms,
    today: contest.today,
    phase: contest.phase,
    counts: contest.counts,
    target_day: contest.target_day,
    winner: players.first_where(player => player.outlook is :won),
    me: players.first_where(player => player.is_me),
    players,
    picks_set_aside: contest.picks_set_aside(),
    undos_set_aside: contest.undos_set_aside(),
    offer: picks.pick_offer(contest, user.id),
    refusal: picks.pick_refusal(contest, user.id),
    undo: undos.undo_offer(db, contest, user.id, now),
    may_manage: access.may_manage(user, contest),
  }
}

fn players_in(db: State, contest: Contest, user_id: Str) -> List<Player> {
  claim lists_everyone(result, contest.ledger(), user_id)

  winner_id = contest.winner_id()
  season = Stretch { first: contest.terms.first_day, last: contest.terms.last_day }
  stretches = scoring.stretches(contest.board, season)
  prove every id: Text {
    every day: Date {
      scoring.would_win(contest.board, id, day) == contest.ledger().is_nearest(id, day)
    }
  }

  prove every day: Date { season.has(day) == (season.first <= day <= season.last) }
  players = contest.board.guesses.map((id, guess) => {
    stretch = stretches.get(id) else panic("only a guess that's in the season can be saved")
    Player {
      id,
      name: account.name_of(db, id),
      is_me: id == user_id,
      day: guess.day,
      moves: guess.moves,
      points: contest.points_of(id),
      stretch,
      outlook: if id == winner_id { :won } else { outlook_for(contest, stretch) },
    }
  })

  prove every player in players { player.agrees_with(contest.ledger(), user_id) }
  players.sorted_by(player => player.day)
}

// This is for a player who hasn't won.
fn outlook_for(contest: Contest, stretch: Stretch) -> Outlook {
  if contest.phase is not :open { return :lost }
  if contest.counts.last() is some(latest) and latest.day >= stretch.last {
    :passed
  } else {
    :in_the_running
  }
}

// ## What a report has to say

spec fn PoolReport.follows_from_saved(self, db: State, user_id: Str) -> Bool {
  saved_ledger(db, @id) is some(ledger) and @agrees_with(ledger, user_id)
}

spec fn PoolReport.agrees_with(self, ledger: Ledger, user_id: Str) -> Bool {
  @terms == ledger.terms
    and @counts == ledger.counts
    and @target_day == ledger.target_day()
    and @picks_set_aside == ledger.picks.size - ledger.picks_in_time().size
    and @undos_set_aside == ledger.undos_set_aside()
    and lists_everyone(@players, ledger, user_id)
    and (every id: Text { (@winner?.id == id) == ledger.has_won(id) })
    and (@winner is not some(winner) or winner.agrees_with(ledger, user_id))
    and @me?.day == ledger.day_of(user_id)
    and (@me is not some(me) or (me.id == user_id and me.agrees_with(ledger, user_id)))
    and @offer.agrees_with(ledger, user_id)
}

// Each player comes once, in the order of their days.
spec fn lists_everyone(players: [Player], ledger: Ledger, user_id: Str) -> Bool {
  (every id: Text {
    ledger.day_of(id) is none or any player in players { player.id == id }
  })
    and (every player in players { player.agrees_with(ledger, user_id) })
    and every i in 1..players.size { players[i - 1].day < players[i].day }
}

spec fn Player.agrees_with(self, ledger: Ledger, user_id: Str) -> Bool {
  @is_me == (@id == user_id)
    and @day == ledger.day_of(@id)
    and @moves == ledger.moves_of(@id)
    and @points == ledger.playing_for(@id)
    and (@outlook is :won) == ledger.has_won(@id)
    and every day: Date {
      @stretch.has(day)
        == (ledger.terms.first_day <= day <= ledger.terms.last_day and ledger.is_nearest(@id, day))
    }
}
