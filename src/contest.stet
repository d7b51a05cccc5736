// A pool as it stands. No result is ever saved, so none can fall out of step with the counts.
import time { Date }
import ../share/run
import ../share/run { DailyCount }
import ../share/terms { Terms }
import ./board { Board, Pick, count_in_time }
import ./scoring
import ./state { Pool, State }

pub type Phase = open | decided | fell_short | called_off

// What a player's next pick would mean: the day they'd give up, and the points they'd play for.
pub data Offer { held_day: Date?, points: Int, target: Int }

pub data Contest {
  id: Text,
  terms: Terms,
  today: Date,
  phase: Phase,
  counts: List<DailyCount>,
  target_day: Date?,
  picks: List<Pick>,

  // The board has this many of the picks. The rest were made after the target's day.
  picks_in_time: Size,
  board: Board,
}

pub fn Contest.new(db: State, id: Str, pool: Pool, now: Moment) -> Contest {
  (terms, today) = (pool.terms, pool.today(now))
  (counts, picks) = (db.daily_counts(id), db.picks_in(id))
  target_day = run.target_day(counts, terms.target)
  picks_in_time = count_in_time(picks, target_day)
  board = Board.after(picks[..picks_in_time])
  phase = phase_of(
    pool.is_called_off,
    is_reached: target_day is not none,
    has_ended: today > terms.last_day,
  )
  Contest { id, terms, today, phase, counts, target_day, picks, picks_in_time, board }
}

table phase_of(is_called_off: Bool, is_reached: Bool, has_ended: Bool) -> Phase {
  true | _    | _    => :called_off
  _    | true | _    => :decided
  _    | _    | true => :fell_short
  _    | _    | _    => :open
}

pub fn Contest.offer_to(self, player_id: Str) -> Offer {
  held = @board.guesses.get(player_id)
  moves = if held is some(guess) { guess.moves + 1 } else { 0 }
  Offer { held_day: held?.day, points: scoring.points(@terms.prize, moves), target: @terms.target }
}

pub fn Contest.winner_id(self) -> Text? { scoring.nearest(@board, try @target_day) }
