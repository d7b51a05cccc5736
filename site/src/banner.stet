// The first thing that a pool's screen says: who won, or else where the reader stands.
import icons { Icon }
import time { Date }
import ../../share/run
import ../../src/reports { Player, PoolReport }
import ./salmon { Salmon }
import ./wording

data News { headline: Text, detail: Text }

pub view Banner(pool: PoolReport, on.choose) {
  live news = news_of(pool)

  <div class="banner">
    if pool.winner is none {
      <Salmon class="emblem"/>
    } else {
      <Icon name={icons.trophy} class="emblem"/>
    }
    <div class="news" role="status"><h2>{@news.headline}</h2><p>{@news.detail}</p></div>
    if pool.refusal is none {
      <button on.click={on.choose()}>
        if pool.me is none { "Choose a day" } else { "Choose another day" }
      </button>
    }
  </div>
  for caveat in caveats(pool) { <p class="alert warning">{caveat}</p> }
}

// What might make a result surprising, or change it.
fn caveats(pool: PoolReport) -> List<Text> {
  var found = List<Text>()
  if pool.target_day is some(day) and pool.picks_set_aside > 0 {
    picks = wording.picks(pool.picks_set_aside, pool.undos_set_aside)
    were = if pool.picks_set_aside == 1 { "was" } else { "were" }
    found.push(
      "{picks} {were} set aside. The target was reached on {wording.day(day)}, so the guesses count as they stood at the end of the day before."
    )
  }

  if missing_counts_warning(pool) is some(warning) { found.push(warning) }
  found
}

fn missing_counts_warning(pool: PoolReport) -> Text? {
  if pool.target_day is some(day) {
    days = (try uncounted_by(pool, day)).with_noun("earlier day has", "earlier days have")
    return "{days} no count. A late count could change this result."
  }

  if pool.phase is :fell_short {
    days = (try uncounted_by(pool, pool.terms.last_day)).with_noun("day has", "days have")
    return "{days} no count. A late count could change this result."
  }

  if pool.me is some(me) and me.outlook is :passed {
    days = (try uncounted_by(pool, me.stretch.last)).with_noun("day has", "days have")
    return "Up to {wording.day(me.stretch.last)}, {days} no count. A late count could change this, so you may not need to move."
  }

  none
}

// How many days of the season have no count, up to and including this one, if any.
fn uncounted_by(pool: PoolReport, last_day: Date) -> Int? {
  missed = pool.terms.days_begun(last_day).size - pool.counts.count(it => it.day <= last_day)
  if missed > 0 { missed } else { none }
}

fn news_of(pool: PoolReport) -> News {
  if pool.phase is :called_off {
    return News { headline: "This pool was called off", detail: "Nobody scores from it." }
  }

  if pool.target_day is some(day) { return result_news(pool, day) }
  if pool.phase is :fell_short {
    return News {
      headline: "The run fell short",
      detail: "The season ended with {run.total(pool.counts).with_commas()} fish counted, so nobody has won.",
    }
  }

  if pool.me is some(me) { return guess_news(me) }
  if pool.refusal is some(reason) {
    return News { headline: "You're watching this one", detail: reason }
  }

  deadline = if pool.terms.last_day_to_join is some(day) { " by {wording.day(day)}" } else { "" }
  News {
    headline: "You haven't claimed a day",
    detail: "Claim one{deadline} to play for {wording.points(pool.offer.points)}.",
  }
}

fn guess_news(me: Player) -> News {
  if me.outlook is :passed {
    return News {
      headline: "Your day is {wording.day(me.day)}",
      detail: "The counts have gone past the days when you'd be nearest, {wording.stretch(me.stretch)}.",
    }
  }

  News {
    headline: "Your day is {wording.day(me.day)}",
    detail: "As the guesses stand, you win {wording.points(me.points)} if the target is reached on {wording.stretch(me.stretch)}.",
  }
}

fn result_news(pool: PoolReport, day: Date) -> News {
  passed = "The {wording.ordinal(pool.terms.target)} fish passed on {wording.day(day)}."
  winner = pool.winner else return News {
    headline: "Nobody wins",
    detail: "{passed} No claim was made before that day.",
  }

  who = if winner.is_me { "You win" } else { "{winner.name} wins" }
  News {
    headline: "{who} {wording.points(winner.points)}",
    detail: "{passed} The winning guess was {wording.day(winner.day)}, {wording.miss(winner.day, day)}.",
  }
}
