// Plays generated seasons, and compares the result with a pool that's kept by hand on a calendar.
import ./state { Count, Entry }
import ./helpers/samples { march, pick, steelhead }

type Day = Int where 1 <= it <= 12
type PlayerNumber = Int where 0 <= it <= 3
type Hundreds = Int where 0 <= it <= 5

// What happens on one day: who tries for which day, and then how many fish pass.
data Turn { tries: List<(PlayerNumber, Day)>, hundreds: Hundreds? }

// Looks outward from the day, at the earlier side first.
fn nearest_on_calendar(owners: Map<Int, Int>, day: Int) -> Int? {
  for gap in 0..31 {
    if (owners.get(day - gap) else owners.get(day + gap)) is some(player) { return player }
  }

  none
}

test "the winner and their points match a pool that's kept by hand" (turns: [Turn; 10]) {
  var db = State {}, total = 0
  var owners = Map<Int, Int>(), stakes = Map<Int, Int>()
  var target_day: Date? = none, win: (Text, Int)? = none
  for i, turn in turns {
    today = i + 1
    (last_nights_owners, last_nights_stakes) = (copy owners, copy stakes)

    // Picks go on after the target, as they would if every count were entered late.
    for (player, day) in turn.tries {
      if day <= today or owners.has(day) { continue }
      owners.retain((_, owner) => owner != player)
      owners[day] = player
      stakes[player] = stakes.get(player).map(points => points / 2) else 100
      db.picks.insert(("pool", db.picks.size()), pick("{player}", day, made_on: today))
    }

    fish = 100 * (turn.hundreds else continue)
    entry = Entry { fish, technician_id: "tess", at: Moment.epoch() }
    db.counts.insert(("pool", march(today)), Count { latest: entry })
    total += fish
    if total >= 1000 and target_day is none {
      target_day = march(today)
      win = nearest_on_calendar(last_nights_owners, today)
        .map(player => ("{player}", last_nights_stakes.get(player) else 0))
    }
  }

  contest = Contest(db, "pool", Pool { terms: steelhead() }, march(20).start_of_day())
  expect contest.target_day == target_day and contest.winner_id() == win?.0
  if win is some((winner_id, points)) { expect contest.points_of(winner_id) == points }
}
