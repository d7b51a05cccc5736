pub fn july(day: Int) -> Date { Date.of(2027, 7, day) else panic("July has 31 days") }

// Each pair is a day of July and its count.
pub fn july_counts(days: [(Int, Fish)]) -> List<DailyCount> {
  days.map(((day, fish)) => DailyCount { day: july(day), fish })
}

test "the target's day is the first on which the total is at least the target" {
  counts = july_counts([(1, 400), (2, 0), (5, 599), (6, 1), (7, 0), (8, 300)])
  expect total(counts) == 1300
  expect target_day(counts, 999) == july(5)
  expect target_day(counts, 1000) == july(6)
  expect target_day(counts, 1001) == july(8)
  expect target_day(counts, 1301) is none
  expect target_day([], 1) is none
}
