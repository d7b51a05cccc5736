// A pool as a station would keep it on a wall calendar, written from SPEC.md and NOTES.md. It calls
// none of the program's code. Its days are numbered so that 1 is March 1, 2027.
import time { Date }
import ../share/terms { Terms }
import ./helpers/samples { march }

pub fn date(day: Int) -> Date { march(1).plus_days(day - 1) else panic("it's near March") }

// A slip says what its player holds from then on. A move's also says what they gave up, which an
// undo's copies back. `minute` is how far into the day's play it was made.
pub data Slip {
  holding: Holding,
  made_on: Int,
  minute: Int,
  gave_up: Holding? = none,
  is_undo: Bool = false,
}

// `points` are what the player would win.
pub data Holding { player: Text, day: Int, moves: Int, points: Int }

pub data HandPool {
  terms: Terms,
  is_called_off: Bool = false,
  fish: Map<Int, Int> = Map(),  // by day
  slips: List<Slip> = [],
  edits: List<(Terms, Terms)> = [],  // the old terms and the new, oldest first
}

pub fn HandPool.target_day(self) -> Int? {
  var total = 0
  for day in @fish.keys().sorted() {
    total += @fish[day]
    if total >= @terms.target { return day }
  }

  none
}

fn HandPool.is_late(self, slip: Slip) -> Bool { @target_day() is some(day) and slip.made_on >= day }

pub fn HandPool.set_aside(self) -> Int { @slips.count(slip => @is_late(slip)) }

pub fn HandPool.undos_set_aside(self) -> Int {
  @slips.count(slip => slip.is_undo and @is_late(slip))
}

// Who holds each day, earliest first.
pub fn HandPool.calendar(self) -> List<Holding> {
  var held = Map<Text, Holding>()
  for slip in @slips {
    if not @is_late(slip) { held[slip.holding.player] = slip.holding }
  }

  held.values().sorted_by(it => it.day)
}

pub fn HandPool.holding(self, player: Str) -> Holding? {
  @calendar().first_where(it => it.player == player)
}

// Looks outward from the target's day, at the earlier side first.
pub fn HandPool.winner(self) -> Holding? {
  (day, calendar) = (try @target_day(), @calendar())
  for gap in 0..100 {
    for looked_at in [day - gap, day + gap] {
      if calendar.first_where(it => it.day == looked_at) is some(found) { return found }
    }
  }

  none
}

fn HandPool.is_in_season(self, day: Int) -> Bool {
  @terms.first_day <= date(day) <= @terms.last_day
}

// The part of a sheet's column that's for this pool. Both are by day.
pub fn HandPool.share_of(self, column: Map<Int, Int>) -> List<(Int, Int)> {
  if @is_called_off { return [] }
  column.map((day, fish) => (day, fish)).filter(((day, _)) => @is_in_season(day)).sorted()
}

pub fn HandPool.latest_slip_of(self, player: Str) -> Int? {
  @slips.find_last_where(slip => slip.holding.player == player)
}

// What the player would hold if they undid this slip now, or none if they can't.
pub fn HandPool.after_undo(self, player: Str, number: Int, today: Int, minute: Int) -> Holding? {
  if @is_called_off or @target_day() is not none or @latest_slip_of(player) != number {
    return none
  }

  slip = @slips[number]
  was = try slip.gave_up
  if slip.made_on != today or minute >= slip.minute + 5 { return none }
  if @calendar().any(it => it.day == was.day) { none } else { was }
}

// Each of these returns false, and changes nothing, if it's against the rules.

pub fn HandPool.take_day(edit self, player: Str, day: Int, today: Int, minute: Int) -> Bool {
  if @is_called_off or @target_day() is not none { return false }
  if day <= today or not @is_in_season(day) or @calendar().any(it => it.day == day) { return false }
  if @holding(player) is none and @terms.last_day_to_join is some(last) and date(today) > last {
    return false
  }

  gave_up = @holding(player)
  holding = if gave_up is some(was) {
    Holding { player, day, moves: was.moves + 1, points: was.points / 2 }
  } else {
    Holding { player, day, moves: 0, points: @terms.prize }
  }

  @slips.push(Slip { holding, made_on: today, minute, gave_up })
  true
}

pub fn HandPool.undo(edit self, player: Str, number: Int, today: Int, minute: Int) -> Bool {
  holding = @after_undo(player, number, today, minute) else return false
  @slips.push(Slip { holding, made_on: today, minute, is_undo: true })
  true
}

pub fn HandPool.count(edit self, day: Int, fish: Int, today: Int) -> Bool {
  if @is_called_off or day > today or not @is_in_season(day) { return false }
  @fish[day] = fish
  true
}

pub fn HandPool.set_terms(edit self, terms: Terms, today: Int) -> Bool {
  has_new_stakes =
    terms.target != @terms.target or terms.prize != @terms.prize or terms.zone != @terms.zone
  is_cut = terms.first_day > @terms.first_day or terms.last_day < @terms.last_day
  deadlines = [@terms.last_day_to_join, terms.last_day_to_join]
  changes_the_past =
    deadlines[0] != deadlines[1] and deadlines.any(it => it is some(day) and day < date(today))
  if @is_called_off or terms.last_day < terms.first_day { return false }
  if not @slips.is_empty() and (has_new_stakes or is_cut or changes_the_past) { return false }
  if not @fish.is_empty() and is_cut { return false }
  if terms != @terms { @edits.push((@terms, terms)) }
  @terms = terms
  true
}

pub fn HandPool.call_off(edit self) -> Bool {
  if @is_called_off or @target_day() is not none { return false }
  @is_called_off = true
  true
}
