// What the page shows of the pools.
import fields
import time { Date }
import server/backend { Now, User }
import ../share/run
import ../share/run { DailyCount }
import ../share/terms { Terms, species_key }
import ./access
import ./account
import ./contest { Contest, Offer, Phase }
import ./scoring
import ./scoring { Stretch }
import ./state { State }

// A player has been `passed` if the counts have gone by their stretch, and they could still move.
pub type Outlook = won | in_the_running | passed | lost

pub data Player {
  key id: Text,
  name: Text,
  is_me: Bool,
  day: Date,
  moves: Int,

  // What they'd win, and the days on which they would.
  points: Int,
  stretch: Stretch,
  outlook: Outlook,
}

pub Player is fields.Fields

pub data PoolReport {
  key id: Text,
  terms: Terms,
  today: Date,
  phase: Phase,
  counts: List<DailyCount>,
  target_day: Date?,
  players: List<Player>,  // in the order of their days
  winner: Player?,
  me: Player?,
  picks_set_aside: Int,

  // What the user's next pick would mean, and why they can't make one, if they can't.
  offer: Offer,
  refusal: Text?,
  may_manage: Bool,
}

export query pool(user: User, db: State, now: Now, id: Text) -> PoolReport {
  report(db, access.contest(db, user, id, now), user)
}

// Gives the pool that starts latest first.
export query all_pools(user: User, db: State, now: Now) -> List<PoolReport> {
  access.contests(db, user, now).reversed().map(contest => report(db, contest, user))
}

// The same species' run in an earlier season. Its counts are moved to the same dates of this one,
// and `target_day` is when it reached this pool's target.
pub data EarlierRun { season: Int, counts: List<DailyCount>, target_day: Date? }

// Gives the latest such run that has any counts.
export query earlier_run(user: User, db: State, now: Now, id: Text) -> EarlierRun? {
  terms = access.contest(db, user, id, now).terms
  earlier = try access.contests(db, user, now).last_where(other => {
    species_key(other.terms.species) == species_key(terms.species)
      and other.terms.season() < terms.season()
      and other.phase is not :called_off
      and not other.counts.is_empty()
  })

  months = 12 * (terms.season() - earlier.terms.season())
  EarlierRun {
    season: earlier.terms.season(),
    counts: earlier.counts.filter_map(count => DailyCount {
      ..count,
      day: try count.day.plus_months(months),
    }),
    target_day: run.target_day(earlier.counts, terms.target),
  }
}

fn report(db: State, contest: Contest, user: User) -> PoolReport {
  players = players_in(db, contest, user.id)
  PoolReport {
    id: contest.id,
    terms: contest.terms,
    today: contest.today,
    phase: contest.phase,
    counts: contest.counts,
    target_day: contest.target_day,
    winner: players.first_where(player => player.outlook is :won),
    me: players.first_where(player => player.is_me),
    players,
    picks_set_aside: contest.picks.size - contest.picks_in_time,
    offer: contest.offer_to(user.id),
    refusal: access.pick_refusal(contest, user.id),
    may_manage: access.may_manage(user, contest),
  }
}

fn players_in(db: State, contest: Contest, user_id: Str) -> List<Player> {
  winner_id = contest.winner_id()
  season = Stretch { first: contest.terms.first_day, last: contest.terms.last_day }
  stretches = scoring.stretches(contest.board, season)
  players = contest.board.guesses.map((id, guess) => {
    stretch = stretches.get(id) else panic("only a guess that's in the season can be saved")
    Player {
      id,
      name: account.name_of(db, id),
      is_me: id == user_id,
      day: guess.day,
      moves: guess.moves,
      points: scoring.points(contest.terms.prize, guess.moves),
      stretch,
      outlook: if id == winner_id { :won } else { outlook_for(contest, stretch) },
    }
  })

  players.sorted_by(player => player.day)
}

// This is for a player who hasn't won.
fn outlook_for(contest: Contest, stretch: Stretch) -> Outlook {
  if contest.phase is not :open { return :lost }
  if contest.counts.last() is some(latest) and latest.day >= stretch.last {
    :passed
  } else {
    :in_the_running
  }
}
