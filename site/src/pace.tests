import ../../share/run { july, july_counts }

test "the pace covers the last seven days, whether or not each has a count" {
  expect recent(july_counts([(3, 500), (4, 30), (10, 40)])) == Pace { fish: 70, days: 7 }
  expect recent(july_counts([(4, 30), (5, 40)])) == Pace { fish: 70, days: 2 }
  expect recent([]) is none
}

test "the forecast is the first day on which that pace would be enough" {
  counts = july_counts([(3, 500), (4, 30), (10, 40)])
  expect forecast(counts, 600) == july(13)
  expect forecast(counts, 601) == july(14)
}

test "there's no forecast for a run that has stalled or has reached its target" {
  expect forecast(july_counts([(1, 500), (9, 0)]), 1000) is none
  expect forecast(july_counts([(1, 1000)]), 1000) is none
  expect forecast(july_counts([(1, 1)]), 100_000_000) is none
}
