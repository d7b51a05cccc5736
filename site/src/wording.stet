// Phrases that several screens use.
import locale
import time
import time { Date }
import ../../src/reports { Player }
import ../../src/scoring { Stretch }

pub fn day(date: Date) -> Text { locale.date(date, :month_and_day) }

pub fn days(first: Date, last: Date) -> Text {
  if first == last { day(first) } else { "{day(first)} – {day(last)}" }
}

pub fn stretch(range: Stretch) -> Text { days(range.first, range.last) }

pub fn points(amount: Int) -> Text { amount.with_noun("point", "points") }

// As in "2 claims or moves and 1 undo". `undos` says how many of the picks are undos.
pub fn picks(count: Int, undos: Int) -> Text {
  others = (count - undos).with_noun("claim or move", "claims or moves")
  if undos == 0 { return others }
  undone = undos.with_noun("undo", "undos")
  if undos == count { undone } else { "{others} and {undone}" }
}

// For a space that's too small for a whole name.
pub fn short_name(player: Player) -> Text {
  if player.is_me { "You" } else { player.name.trim().cut(' ').0 }
}

// As in "1,000th".
pub fn ordinal(number: Int) -> Text { "{number.with_commas()}{suffix(number % 100, number % 10)}" }

table suffix(last_two_digits: Int, last_digit: Int) -> Str {
  11..=13 | _ => "th"
  _       | 1 => "st"
  _       | 2 => "nd"
  _       | 3 => "rd"
  _       | _ => "th"
}

expect [1, 22, 103, 111, 1000].map(ordinal) == ["1st", "22nd", "103rd", "111th", "1,000th"]

// Says how a guess compares with the target's day.
pub fn miss(guess: Date, target_day: Date) -> Text {
  late = time.days_between(target_day, guess)
  if late == 0 { return "spot on" }
  "{late.abs().with_noun("day", "days")} {if late > 0 { "late" } else { "early" }}"
}
