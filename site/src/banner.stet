// The first thing that a pool's screen says: who won, or else where the reader stands.
import icons { Icon }
import time { Date }
import ../../share/run
import ../../src/reports { Player, PoolReport }
import ./salmon { Salmon }
import ./wording

data News { headline: Text, detail: Text }

pub view Banner(pool: PoolReport, on.choose) {
  live news = news_of(pool)

  <div class="banner">
    if pool.winner is none {
      <Salmon class="emblem"/>
    } else {
      <Icon name={icons.trophy} class="emblem"/>
    }
    <div class="news" role="status"><h2>{@news.headline}</h2><p>{@news.detail}</p></div>
    if pool.refusal is none {
      <button on.click={on.choose()}>
        if pool.me is none { "Choose a day" } else { "Choose another day" }
      </button>
    }
  </div>
  for caveat in caveats(pool) { <p class="alert warning">{caveat}</p> }
}

// What might make a result surprising, or change it.
fn caveats(pool: PoolReport) -> List<Text> {
  var found = List<Text>()
  if pool.target_day is some(day) and pool.picks_set_aside > 0 {
    picks = wording.picks(pool.picks_set_aside, pool.undos_set_aside)
    were = if pool.picks_set_aside == 1 { "was" } else { "were" }
    found.push(
      "{picks} {were} set aside. The target was reached on {wording.day(day)}, so the guesses count as they stood at the end of the day before."
    )
  }

  if missing_counts_warning(pool) is some(warning) { found.push(warning) }
  found
}

fn missing_counts_warning(pool: PoolReport) -> Text? {
  last_day = try last_day_that_matters(pool)
  missed = run.uncounted_days(pool.counts, pool.terms, last_day).size
  if missed == 0 { return none }

  noun = if pool.target_day is none { "day" } else { "earlier day" }
  days = missed.with_noun("{noun} has", "{noun}s have")
  if pool.phase is :open {
    "Up to {wording.day(last_day)}, {days} no count. A late count could change this, so you may not need to move."
  } else {
    "{days} no count. A late count could change this result."
  }
}

// The last day for which a late count could change a result, or the news that the reader has been
// passed by.
fn last_day_that_matters(pool: PoolReport) -> Date? {
  if pool.target_day is some(day) { return day }
  if pool.phase is :fell_short { return pool.terms.last_day }
  if pool.me is some(me) and me.outlook is :passed { me.stretch.last } else { none }
}

fn news_of(pool: PoolReport) -> News {
  if pool.phase is :called_off {
    return News { headline: "This pool was called off", detail: "Nobody scores from it." }
  }

  if pool.target_day is some(day) { return result_news(pool, day) }
  if pool.phase is :fell_short {
    return News {
      headline: "The run fell short",
      detail: "The season ended with {run.total(pool.counts).with_commas()} fish counted, so nobody has won.",
    }
  }

  if pool.me is some(me) { return guess_news(me) }
  if pool.refusal is some(reason) {
    return News { headline: "You're watching this one", detail: reason }
  }

  deadline = if pool.terms.last_day_to_join is some(day) { " by {wording.day(day)}" } else { "" }
  News {
    headline: "You haven't claimed a day",
    detail: "Claim one{deadline} to play for {wording.points(pool.offer.points)}.",
  }
}

fn guess_news(me: Player) -> News {
  if me.outlook is :passed {
    return News {
      headline: "Your day is {wording.day(me.day)}",
      detail: "The counts have gone past the days when you'd be nearest, {wording.stretch(me.stretch)}.",
    }
  }

  News {
    headline: "Your day is {wording.day(me.day)}",
    detail: "As the guesses stand, you win {wording.points(me.points)} if the target is reached on {wording.stretch(me.stretch)}.",
  }
}

fn result_news(pool: PoolReport, day: Date) -> News {
  passed = "The {wording.ordinal(pool.terms.target)} fish passed on {wording.day(day)}."
  winner = pool.winner else return News {
    headline: "Nobody wins",
    detail: "{passed} No claim was made before that day.",
  }

  who = if winner.is_me { "You win" } else { "{winner.name} wins" }
  News {
    headline: "{who} {wording.points(winner.points)}",
    detail: "{passed} The winning guess was {wording.day(winner.day)}, {wording.miss(winner.day, day)}.",
  }
}
