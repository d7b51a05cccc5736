// What a technician is shown of a sheet before saving it. A save is stopped if any of this has
// changed, so it has nothing that the page doesn't show.
import fields
import time { Date }
import ../share/run
import ../share/run { Fish }
import ./account
import ./contest { Contest, Phase }
import ./state { Pool, State }
import ./verdict { Ledger, saved_ledger }

pub data Preview { ignored_columns: List<Text>, skipped_count: Int, pools: List<PoolPreview> }

pub data PoolPreview {
  key id: Text,
  title: Text,
  target: Int,
  new_days: Int,
  same_days: Int,
  differences: List<Difference>,  // in order of date
  total: Int,                     // afterwards
  before: Outcome,
  after: Outcome,
}

// A day for which the sheet's figure isn't the saved count.
pub data Difference { day: Date, saved: Int, figure: Int, is_replaced: Bool }

pub Difference is fields.Fields

pub data Outcome {
  phase: Phase,
  target_day: Date?,
  winner: Winner?,
  picks_set_aside: Int,
  undos_set_aside: Int = 0,  // which are among those picks
}

pub data Winner { name: Text, points: Int }

// Compares a pool before and after an import of `figures`, which are by pool and day. Returns none
// if it takes none of them.
pub fn preview_of(
  before: State,
  after: State,
  id: Str,
  pool: Pool,
  figures: Map<(Text, Date), Fish>,
  now: Moment,
) -> PoolPreview? {
  proved require before.pools.row(id) == pool and after.pools.row(id) == pool

  // A day changes only to a figure that's new or different, and a new one is never left out.
  proved require every day: Date {
    (was, is_now) = (before.counts.row((id, day)), after.counts.row((id, day)))
    if figures.get((id, day)) is some(figure) {
      pool.terms.first_day <= day <= pool.terms.last_day
        and (is_now?.latest.fish == figure or (was is not none and is_now == was))
        and (was?.latest.fish != figure or is_now == was)
    } else {
      is_now == was
    }
  }

  claim if result is some(shown) {
    shown.id == id and shown.is_true_of(before, after)
  } else {
    every day: Date { after.counts.row((id, day)) == before.counts.row((id, day)) }
  }

  season = pool.terms.first_day.through(pool.terms.last_day)
  days = season.filter(day => figures.has((id, day)))
  if days.is_empty() { return none }

  differences = differences_in(before, after, id, days, figures)
  contest = Contest(after, id, pool, now)
  PoolPreview {
    id,
    title: pool.terms.title(),
    target: pool.terms.target,
    new_days: season.count(
      day => fish_on(before, id, day) is none and fish_on(after, id, day) is not none
    ),
    same_days: days.count(day => fish_on(before, id, day) == figures.get((id, day))),
    differences,
    total: run.total(contest.counts),
    before: outcome_of(before, Contest(before, id, pool, now)),
    after: outcome_of(after, contest),
  }
}

fn differences_in(
  before: State,
  after: State,
  id: Str,
  days: [Date],
  figures: Map<(Text, Date), Fish>,
) -> List<Difference> {
  claim every it in result {
    before.counts.row((id, it.day))?.latest.fish == it.saved
      and figures.get((id, it.day)) == it.figure
      and it.is_replaced == (after.counts.row((id, it.day))?.latest.fish == it.figure)
  }

  claim every day in days {
    if before.counts.row((id, day)) is some(count)
        and figures.get((id, day)) is some(figure)
        and figure != count.latest.fish {
      any it in result { it.day == day }
    }
  }

  days.filter_map(day => {
    (saved, figure) = (try fish_on(before, id, day), try figures.get((id, day)))
    if figure == saved { return none }
    Difference { day, saved, figure, is_replaced: fish_on(after, id, day) == figure }
  })
}

fn fish_on(db: State, pool_id: Str, day: Date) -> Fish? {
  db.counts.get((pool_id, day))?.latest.fish
}

fn outcome_of(db: State, contest: Contest) -> Outcome {
  claim result.agrees_with(contest.ledger(), db)

  Outcome {
    phase: contest.phase,
    target_day: contest.target_day,
    winner: contest.winner_id()
      .map(id => Winner { name: account.name_of(db, id), points: contest.points_of(id) }),
    picks_set_aside: contest.picks_set_aside(),
    undos_set_aside: contest.undos_set_aside(),
  }
}

// ## What a preview has to say

// Each pool that it lists comes out as it says, and no other pool's counts change.
pub spec fn Preview.is_true_of(self, before: State, after: State) -> Bool {
  (every shown in @pools { shown.is_true_of(before, after) })
    and every id: Text { is_listed_or_unchanged(@pools, id, before, after) }
}

pub spec fn is_listed_or_unchanged(
  pools: [PoolPreview],
  id: Str,
  before: State,
  after: State,
) -> Bool {
  (any shown in pools { shown.id == id })
    or every day: Date { after.counts.row((id, day)) == before.counts.row((id, day)) }
}

pub spec fn PoolPreview.is_true_of(self, before: State, after: State) -> Bool {
  saved_ledger(before, @id) is some(was)
    and saved_ledger(after, @id) is some(ledger)
    and @target == ledger.terms.target
    and @total == ledger.counts.sum(count => count.fish)
    and @before.agrees_with(was, before)
    and @after.agrees_with(ledger, after)
    and @new_days == ledger.terms.first_day.through(ledger.terms.last_day).count(day => {
      before.counts.row((@id, day)) is none and after.counts.row((@id, day)) is not none
    })
    and @lists_each_replacement(before, after)
}

// Each difference goes as it says, and no other saved count changes.
spec fn PoolPreview.lists_each_replacement(self, before: State, after: State) -> Bool {
  (every it in @differences {
    before.counts.row((@id, it.day))?.latest.fish == it.saved
      and after.counts.row((@id, it.day))?.latest.fish
        == (if it.is_replaced { it.figure } else { it.saved })
  })
    and every day: Date {
      before.counts.row((@id, day)) is none
        or after.counts.row((@id, day)) == before.counts.row((@id, day))
        or any it in @differences { it.day == day and it.is_replaced }
    }
}

spec fn Outcome.agrees_with(self, ledger: Ledger, db: State) -> Bool {
  @target_day == ledger.target_day()
    and @picks_set_aside == ledger.picks.size - ledger.picks_in_time().size
    and @undos_set_aside == ledger.undos_set_aside()
    and (@winner is none) == (every id: Text { not ledger.has_won(id) })
    and every id: Text {
      if ledger.has_won(id) {
        @winner?.name == account.name_of(db, id) and @winner?.points == ledger.playing_for(id)
      }
    }
}
