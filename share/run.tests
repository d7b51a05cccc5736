pub fn july(day: Int) -> Date { Date.of(2027, 7, day) else panic("July has 31 days") }

// Each pair is a day of July and its count.
pub fn july_counts(days: [(Int, Fish)]) -> List<DailyCount> {
  days.map(((day, fish)) => DailyCount { day: july(day), fish })
}

test "the target's day is the first on which the total is at least the target" {
  counts = july_counts([(1, 400), (2, 0), (5, 599), (6, 1), (7, 0), (8, 300)])
  expect total(counts) == 1300
  expect target_day(counts, 999) == july(5)
  expect target_day(counts, 1000) == july(6)
  expect target_day(counts, 1001) == july(8)
  expect target_day(counts, 1301) is none
  expect target_day([], 1) is none
}

test "a day of the season is uncounted if it has no count, but not if it has one of 0" {
  terms = Terms {
    species: "Pink",
    target: 1000,
    prize: 100,
    first_day: july(2),
    last_day: july(6),
    zone: "UTC",
  }

  counts = july_counts([(3, 0), (5, 40)])
  expect uncounted_days(counts, terms, july(1)) == []
  expect uncounted_days(counts, terms, july(4)) == [july(2), july(4)]
  expect uncounted_days(counts, terms, july(31)) == [july(2), july(4), july(6)]
}
