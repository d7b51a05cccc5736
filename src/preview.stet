// What a technician is shown of a sheet before saving it. A save is stopped if any of this has
// changed, so it has nothing that the page doesn't show.
import fields
import time { Date }
import ../share/run
import ../share/run { Fish }
import ./account
import ./contest { Contest, Phase }
import ./scoring
import ./state { Pool, State }

pub data Preview { ignored_columns: List<Text>, skipped_count: Int, pools: List<PoolPreview> }

pub data PoolPreview {
  key id: Text,
  title: Text,
  target: Int,
  new_days: Int,
  same_days: Int,
  differences: List<Difference>,  // in order of date
  total: Int,                     // afterwards
  before: Outcome,
  after: Outcome,
}

// A day for which the sheet's figure isn't the saved count.
pub data Difference { day: Date, saved: Int, figure: Int, is_replaced: Bool }

pub Difference is fields.Fields

pub data Outcome { phase: Phase, target_day: Date?, winner: Winner?, picks_set_aside: Int }

pub data Winner { name: Text, points: Int }

// Compares a pool before and after an import of `figures`, which are by pool and day. Returns none
// if it takes none of them.
pub fn preview_of(
  before: State,
  after: State,
  id: Str,
  pool: Pool,
  figures: Map<(Text, Date), Fish>,
  now: Moment,
) -> PoolPreview? {
  days = pool.terms.first_day.through(pool.terms.last_day).filter(day => figures.has((id, day)))
  if days.is_empty() { return none }

  differences = days.filter_map(day => {
    (saved, figure) = (try fish_on(before, id, day), figures[(id, day)])
    if figure == saved { return none }
    Difference { day, saved, figure, is_replaced: fish_on(after, id, day) == figure }
  })

  contest = Contest(after, id, pool, now)
  PoolPreview {
    id,
    title: pool.terms.title(),
    target: pool.terms.target,
    new_days: days.count(day => fish_on(before, id, day) is none),
    same_days: days.count(day => fish_on(before, id, day) == figures.get((id, day))),
    differences,
    total: run.total(contest.counts),
    before: outcome_of(before, Contest(before, id, pool, now)),
    after: outcome_of(after, contest),
  }
}

fn fish_on(db: State, pool_id: Str, day: Date) -> Fish? {
  db.counts.get((pool_id, day))?.latest.fish
}

fn outcome_of(db: State, contest: Contest) -> Outcome {
  Outcome {
    phase: contest.phase,
    target_day: contest.target_day,
    winner: contest.winner_id().map(id => Winner {
      name: account.name_of(db, id),
      points: scoring.points(contest.terms.prize, contest.board.guesses[id].moves),
    }),
    picks_set_aside: contest.picks.size - contest.picks_in_time,
  }
}
