// A pool as it stands. No result is ever saved, so none can fall out of step with the counts.
import time { Date }
import ../share/run
import ../share/run { DailyCount }
import ../share/terms { Target, Terms }
import ./board { Board, Pick, count_in_time }
import ./scoring
import ./state { Pool, State }
import ./verdict
import ./verdict { Ledger, saved_ledger }

pub type Phase = open | decided | fell_short | called_off

pub type Contest {
  pub readonly id: Text,
  pub readonly terms: Terms,
  pub readonly today: Date,
  pub readonly phase: Phase,
  pub readonly counts: List<DailyCount>,
  pub readonly target_day: Date?,
  pub readonly picks: List<Pick>,

  // The board has this many of the picks. The rest were made on or after the target's day.
  pub readonly picks_in_time: Size,
  pub readonly board: Board,
}
  claim @target_day == @ledger().target_day()
  claim (@phase is :decided) == (@phase is not :called_off and @target_day is not none)
  claim @picks_in_time == @ledger().picks_in_time().size
  claim every id: Text { @board.guesses.get(id)?.day == @ledger().day_of(id) }
  claim every id, guess in @board.guesses { guess.moves == @ledger().moves_of(id) }

// What this contest was worked out from.
pub spec fn Contest.ledger(self) -> Ledger {
  Ledger { terms: @terms, is_called_off: @phase is :called_off, counts: @counts, picks: @picks }
}

pub fn Contest.new(db: State, id: Str, pool: Pool, now: Moment) -> Contest {
  claim result.id == id
  claim if db.pools.row(id) == pool { result.ledger() == saved_ledger(db, id) }

  (terms, today) = (pool.terms, pool.today(now))
  (counts, picks) = (db.daily_counts(id), db.picks_in(id))
  target_day = run.target_day(counts, terms.target)
  proof target_days_agree(counts, terms.target)
  picks_in_time = count_in_time(picks, target_day)
  board = Board.after(picks[..picks_in_time])
  phase = phase_of(
    pool.is_called_off,
    is_reached: target_day is not none,
    has_ended: today > terms.last_day,
  )
  Contest { id, terms, today, phase, counts, target_day, picks, picks_in_time, board }
}

// The code adds up the counts as they're listed, and the verdict goes by their dates.
proof fn target_days_agree(counts: [DailyCount], target: Target) {
  require run.is_in_order(counts)
  claim run.target_day(counts, target) == verdict.target_day(counts, target)

  prove every i in 0..counts.size {
    verdict.fish_by(counts, counts[i].day) == counts[..i + 1].sum(count => count.fish)
  }
}

table phase_of(is_called_off: Bool, is_reached: Bool, has_ended: Bool) -> Phase {
  true | _    | _    => :called_off
  _    | true | _    => :decided
  _    | _    | true => :fell_short
  _    | _    | _    => :open
}

// This includes the undos.
pub fn Contest.picks_set_aside(self) -> Int {
  claim result == @ledger().picks.size - @ledger().picks_in_time().size

  @picks.size - @picks_in_time
}

pub fn Contest.undos_set_aside(self) -> Int {
  claim result == @ledger().undos_set_aside()

  @picks[@picks_in_time..].count(pick => pick.is_undo)
}

// What a player who's on the board would win.
pub fn Contest.points_of(self, player_id: Str) -> Int {
  proved require @board.guesses.has(player_id)
  claim result == @ledger().playing_for(player_id)

  scoring.points(@terms.prize, @board.guesses[player_id].moves)
}

pub fn Contest.winner_id(self) -> Text? {
  claim every id: Text { (result == id) == @ledger().has_won(id) }

  if @phase is not :decided { return none }
  scoring.nearest(@board, try @target_day)
}

// No pool pays two people or more than its prize, and one that was played and decided has a winner.
pub proof fn one_prize_is_paid(pool: Contest, one: Text, other: Text) {
  spec ledger = pool.ledger()
  claim one == other or ledger.points_won(one) == 0 or ledger.points_won(other) == 0
  claim 0 <= ledger.points_won(one) <= pool.terms.prize
  claim if pool.phase is :decided and ledger.day_of(one) is not none {
    pool.winner_id() is not none
  }
}
