// The arithmetic of a run of fish. Each function takes the daily counts in order of date.
import time { Date }
import ./terms { Target, Terms }

pub type Fish = Int where 0 <= it <= 10_000_000, "Enter a count from 0 to 10,000,000 fish."

pub data DailyCount { day: Date, fish: Fish }

// No day comes twice, or after a later one.
pub spec fn is_in_order(counts: [DailyCount]) -> Bool {
  every later in 0..counts.size {
    every earlier in 0..later { counts[earlier].day < counts[later].day }
  }
}

pub fn total(counts: [DailyCount]) -> Int {
  claim result == fish_in(counts)

  counts.sum(count => count.fish)
}

spec fn fish_in(counts: [DailyCount]) -> Int { counts.sum(count => count.fish) }

// Returns the day on which the running total first reaches the target.
pub fn target_day(counts: [DailyCount], target: Target) -> Date? {
  claim (result is none) == (fish_in(counts) < target)
  claim if result is some(day) {
    any i in 0..counts.size {
      counts[i].day == day
        and fish_in(counts[..i]) < target <= fish_in(counts[..i]) + counts[i].fish
    }
  }

  var so_far = 0
  for count in counts {
    so_far += count.fish
    if so_far >= target { return count.day }
  }

  none
}

// The days of the season that have no count, up to and including `last_day`.
pub fn uncounted_days(counts: [DailyCount], terms: Terms, last_day: Date) -> List<Date> {
  counted = Set.of(counts.map(count => count.day))
  terms.days_begun(last_day).filter(day => not counted.has(day))
}

// A day's count, and the total up to the end of that day.
pub data RunningTotal { day: Date, fish: Int, total: Int }

pub fn running_totals(counts: [DailyCount]) -> List<RunningTotal> {
  var totals = List<RunningTotal>(), so_far = 0
  for count in counts {
    so_far += count.fish
    totals.push(RunningTotal { day: count.day, fish: count.fish, total: so_far })
  }

  totals
}

// Returns the counts as they'd be if this one were entered, in place of any that its day has.
pub fn with_count(counts: [DailyCount], entered: DailyCount) -> List<DailyCount> {
  (counts.filter(count => count.day != entered.day) + [entered]).sorted_by(count => count.day)
}
