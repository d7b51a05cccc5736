// How a pool should come out, in the brief's own terms. Only claims use this. It's slow and plain,
// and shares none of the program's arithmetic, so that one slip can't change both.
import time
import time { Date }
import ../share/run
import ../share/run { DailyCount }
import ../share/terms { Terms }
import ./board { Pick }
import ./state { State }

// All that's saved about one pool. Its counts are in order of date, and its picks oldest first.
pub spec data Ledger {
  terms: Terms,
  is_called_off: Bool,
  counts: List<DailyCount>,
  picks: List<Pick>,
}

// The two readers that this calls have claims of their own, about the tables' rows.
pub spec fn saved_ledger(db: State, pool_id: Str) -> Ledger? {
  pool = db.pools.row(pool_id) else return none
  Ledger {
    terms: pool.terms,
    is_called_off: pool.is_called_off,
    counts: db.daily_counts(pool_id),
    picks: db.picks_in(pool_id),
  }
}

// The first day by the end of which the target's number of fish had been counted.
pub spec fn target_day(counts: [DailyCount], target: Int) -> Date? {
  counts.first_where(count => fish_by(counts, count.day) >= target)?.day
}

pub spec fn fish_by(counts: [DailyCount], day: Date) -> Int {
  counts.sum(count => if count.day <= day { count.fish } else { 0 })
}

pub spec fn Ledger.target_day(self) -> Date? { target_day(@counts, @terms.target) }

// The picks count up to the last that's dated before the target's day, and the rest are set aside.
pub spec fn Ledger.picks_in_time(self) -> [Pick] {
  day = @target_day() else return @picks
  @picks[..(@picks.find_last_where(pick => pick.made_on < day) else -1) + 1]
}

pub spec fn Ledger.undos_set_aside(self) -> Int {
  @picks[@picks_in_time().size..].count(pick => pick.is_undo)
}

// This is none for someone who isn't playing.
pub spec fn Ledger.day_of(self, player_id: Str) -> Date? {
  @picks_in_time().last_where(pick => pick.player_id == player_id)?.day
}

// The first claim is free, and so is a move that's undone.
pub spec fn Ledger.moves_of(self, player_id: Str) -> Int {
  @moves_used_by(player_id)
    - @picks_in_time().count(pick => pick.player_id == player_id and pick.is_undo)
}

// This includes those that were undone.
pub spec fn Ledger.moves_used_by(self, player_id: Str) -> Int {
  @picks_in_time().count(pick => pick.player_id == player_id and not pick.is_undo) - 1
}

// The pool with just the picks that came before this one.
pub spec fn Ledger.before_pick(self, number: Int) -> Ledger {
  Ledger { ..self, picks: @picks[..number] }
}

pub spec fn halved(points: Int, times: Int) -> Int {
  claim if points >= 0 and times >= 0 { result == points / (1 << times) }

  if times <= 0 { points } else { halved(points, times - 1) / 2 }
}

pub spec fn Ledger.playing_for(self, player_id: Str) -> Int {
  halved(@terms.prize, @moves_of(player_id))
}

pub spec fn distance(a: Date, b: Date) -> Int { (time.epoch_day(a) - time.epoch_day(b)).abs() }

// Whether `guess` is nearer to `day` than `other` is, or is as near and no later.
pub spec fn is_as_good(guess: Date, other: Date, day: Date) -> Bool {
  distance(guess, day) < distance(other, day)
    or (distance(guess, day) == distance(other, day) and guess <= other)
}

// Whether this player would win if the target were reached on `day`.
pub spec fn Ledger.is_nearest(self, player_id: Str, day: Date) -> Bool {
  @day_of(player_id) is some(own) and every rival: Text {
    if @day_of(rival) is some(other) { is_as_good(own, other, day) }
  }
}

pub spec fn Ledger.has_won(self, player_id: Str) -> Bool {
  not @is_called_off and @target_day() is some(day) and @is_nearest(player_id, day)
}

pub spec fn Ledger.points_won(self, player_id: Str) -> Int {
  if @has_won(player_id) { @playing_for(player_id) } else { 0 }
}

// Anyone might have seen the deciding fish, if it passed by the end of the day on which they
// picked. However many such picks there are, they don't change who wins, or how much.
pub proof fn hindsight_is_no_help(ledger: Ledger, late: [Pick], player_id: Text) {
  require run.is_in_order(ledger.counts)
  require every pick in late { fish_by(ledger.counts, pick.made_on) >= ledger.terms.target }

  spec with_late = Ledger { ..ledger, picks: ledger.picks + late }
  claim with_late.has_won(player_id) == ledger.has_won(player_id)
  claim with_late.points_won(player_id) == ledger.points_won(player_id)

  prove every pick in late { ledger.target_day() is some(day) and day <= pick.made_on } by {
    reached_by(ledger.counts, ledger.terms.target, pick.made_on)
  }

  prove identical(with_late.picks_in_time(), ledger.picks_in_time())
}

proof fn reached_by(counts: [DailyCount], target: Int, day: Date) {
  require run.is_in_order(counts) and 1 <= target <= fish_by(counts, day)
  claim target_day(counts, target) is some(reached_on) and reached_on <= day

  prove counts.last_where(count => count.day <= day) is some(latest)
    and fish_by(counts, latest.day) == fish_by(counts, day)
}

// Someone who picked before the target's day never loses that pick, whatever dates the
// others have.
pub proof fn a_pick_in_time_counts(ledger: Ledger) {
  claim every number, pick in ledger.picks {
    if ledger.target_day() is not some(day) or pick.made_on < day {
      number < ledger.picks_in_time().size
    }
  }
}

// Unless the clock has gone back to an earlier date, no pick from the target's day or later counts.
pub proof fn a_late_pick_is_set_aside(ledger: Ledger) {
  require every later in 0..ledger.picks.size {
    every earlier in 0..later { ledger.picks[earlier].made_on <= ledger.picks[later].made_on }
  }

  claim if ledger.target_day() is some(day) {
    every pick in ledger.picks_in_time() { pick.made_on < day }
  }
}
