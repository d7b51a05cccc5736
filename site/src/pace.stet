// A rough forecast, to help a player decide whether to move. It never affects a result.
import time
import time { Date }
import ../../share/run
import ../../share/run { DailyCount }
import ../../share/terms { Target }

pub data Pace { fish: Int, days: Int }

// The fish that passed in the week up to the latest count, or since the first if that's less.
pub fn recent(counts: [DailyCount]) -> Pace? {
  (first, latest) = (try counts.first(), try counts.last())
  days = min(7, time.days_between(first.day, latest.day) + 1)
  Pace {
    fish: run.total(counts.filter(count => time.days_between(count.day, latest.day) < days)),
    days,
  }
}

// Returns the day on which the recent pace would reach the target, if that's still to come.
pub fn forecast(counts: [DailyCount], target: Target) -> Date? {
  (pace, to_go) = (try recent(counts), target - run.total(counts))
  if pace.fish == 0 or to_go <= 0 { return none }
  (try counts.last()).day.plus_days((to_go * pace.days).ceil_div(pace.fish))
}
