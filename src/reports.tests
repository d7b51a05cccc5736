import calls { Edit }
import test_tabs { BrowserTab, css }
import server/scenarios { becomes_true, checkpoint, move_clock, wait }
import ../share/run { Fish }
import ./account
import ./counts
import ./main { play }
import ./pools
import ./helpers/pages { banner, sign_in_by_form, table_rows }
import ./helpers/samples { coho, march, steelhead }
import ./helpers/scenes { Scene, mid_run, rivals }
import ./helpers/server { claiming, moving, open_pool }
import ./helpers/users { joined, signed_in }

test "an open pool's card has its total, its players and the reader's own day"
    with scenarios, test_tabs {
  play(() => {
    scene = mid_run()
    expect scene.bo.open_tab("/").texts(css("article p"))
      == ["Mar 1 – Mar 31 · 3 players", "600 of 1,000 fish", "Your day is Mar 12, for 50 points."]
    expect scene.admin.open_tab("/").is_visible("Claim a day, for 100 points →")
  })
}

test "past pools are listed with their results, latest first" with scenarios, test_tabs {
  play(() => {
    scene = mid_run()
    _ = open_pool(Terms { ..steelhead(), species: "Coho", first_day: march(2), last_day: march(9) })
    wait(96h)
    expect scene.ann.send(Server.reports.all_pools())[0].phase is :open
    wait(24h)
    scene.count(10, 450)
    tab = scene.ann.open_tab("/")
    expect tab.is_visible("No pool is open. A technician opens one before each run.")
    expect table_rows(tab) == [
      "Coho 2027 | Fell short |  |  |  | 0",
      "Steelhead 2027 | Target reached | Mar 10, 2027 | bo | 50 | 1,050",
    ]
  })
}

test "a tie goes to the earlier date, and later counts don't change that"
    with scenarios, test_tabs {
  play(() => {
    scene = mid_run()
    wait(120h)
    scene.count(10, 900)
    scene.count(9, 400)
    detail = "The 1,000th fish passed on Mar 9. The winning guess was Mar 6, 3 days early."
    expect banner(scene.bo.open_tab(scene.address())) == ["ann wins 100 points", detail]
    expect banner(scene.ann.open_tab(scene.address())) == ["You win 100 points", detail]
  })
}

test "a move after the fish has passed can't win, even before it's counted"
    with scenarios, test_tabs {
  play(() => {
    scene = mid_run()
    wait(360h)

    // It's March 20, and Cy has heard that yesterday's count will reach the target.
    scene.cy.send(moving(scene.id, 2, 21))
    scene.count(19, 400)
    shown = scene.cy.send(Server.reports.pool(scene.id))
    expect shown.winner?.name == "bo"
    expect shown.me?.day == march(2) and shown.me?.moves == 0
    expect warnings(scene.cy.open_tab(scene.address())) == [
      "1 claim or move was set aside. The target was reached on Mar 19, so the guesses count as they stood at the end of the day before.",
      "15 earlier days have no count. A late count could change this result.",
    ]
  })
}

test "a claim that's made while the server's clock is fast doesn't void the claims after it"
    with scenarios {
  play(() => {
    ((admin, id), ann, bo) = (open_pool(), joined("ann"), joined("bo"))
    move_clock(24h * 9)
    ann.send(claiming(id, 20))
    move_clock(24h * -9)
    bo.send(claiming(id, 5))
    wait(96h)
    admin.send(Server.counts.enter(id, march(5), 1000))

    shown = bo.send(Server.reports.pool(id))
    expect shown.winner?.name == "bo"
    expect shown.players.map(it => it.name) == ["bo", "ann"] and shown.picks_set_aside == 0
  })
}

test "correcting a mistyped count reopens the pool" with scenarios, test_tabs {
  play(() => {
    scene = mid_run()
    scene.count(5, 440)
    tab = scene.cy.open_tab(scene.address())
    expect banner(tab) == [
      "ann wins 100 points",
      "The 1,000th fish passed on Mar 5. The winning guess was Mar 6, 1 day late.",
    ]
    _ = scene.admin.send(Server.counts.correct(scene.id, march(5), Edit.of(440, 44)))
    expect becomes_true(5s, () => tab.is_visible("Your day is Mar 2"))
    expect tab.is_visible(
      "The counts have gone past the days when you'd be nearest, Mar 1 – Mar 4."
    )
    scene.cy.send(moving(scene.id, 2, 8))
  })
}

test "nobody wins a pool that falls short, or that nobody played" with scenarios, test_tabs {
  play(() => {
    (admin, id) = open_pool(Terms { ..steelhead(), last_day: march(2) })
    wait(24h)
    expect admin.send(claiming(id, 2)) fails e and e.message.starts_with("The season ends today")
    wait(24h)
    admin.send(Server.counts.enter(id, march(1), 999))
    tab = admin.open_tab("/pools/{id}")
    expect tab.is_visible("The season ended with 999 fish counted, so nobody has won.")
    expect admin.send(claiming(id, 9)) fails e and e.message == "The season is over."
    admin.send(Server.counts.enter(id, march(2), 1))
    expect becomes_true(5s, () => tab.is_visible("Nobody wins"))
  })
}

test "the table of players has each one's day, stretch, moves and points"
    with scenarios, test_tabs {
  play(() => {
    scene = mid_run()
    tab = scene.ann.open_tab(scene.address())
    tab.click("Players")
    expect table_rows(tab) == [
      "c cy | Mar 2 | Mar 1 – Mar 4 | 0 | 100 points | Passed by",
      "a ann | Mar 6 | Mar 5 – Mar 9 | 0 | 100 points | In the running",
      "b bo | Mar 12 | Mar 10 – Mar 31 | 1 | 50 points | In the running",
    ]
  })
}

// ## Days with no count

// It's March 5. Ann has March 3, so she's nearest until March 4, and Bo has March 6. Each day has
// 100 fish, apart from the one that has no count.
fn one_day_missed(missed: Int = 3) -> Scene {
  (admin, id) = open_pool(coho())
  scene = Scene { id, admin, ann: joined("ann"), bo: joined("bo"), cy: joined("cy") }
  scene.ann.send(claiming(id, 3))
  scene.bo.send(claiming(id, 6))
  move_clock(96h)
  for day in 1..=5 {
    if day != missed { scene.count(day, 100) }
  }

  scene
}

fn warnings(tab: BrowserTab) -> List<Text> { tab.texts(css(".alert")) }

const late_count_warning =
  "Up to Mar 4, 1 day has no count. A late count could change this, so you may not need to move."

test "a player who's passed by is warned of a missing count, until it's entered"
    with scenarios, test_tabs {
  passed_by = "The counts have gone past the days when you'd be nearest, Mar 1 – Mar 4."
  (fish, news) = each((0, passed_by), (800, "You win 100 points"))
  play(() => {
    scene = one_day_missed()
    tab = scene.ann.open_tab(scene.address())
    expect banner(tab).has(passed_by) and warnings(tab) == [late_count_warning]
    expect warnings(scene.bo.open_tab(scene.address())) == []
    expect warnings(scene.cy.open_tab(scene.address())) == []

    scene.count(3, fish)
    expect becomes_true(5s, () => warnings(tab).is_empty())
    expect banner(tab).has(news)
  })
}

test "a missing count matters from the season's first day to the last of the player's stretch"
    with scenarios, test_tabs {
  missed = each(1, 4, 5)
  play(() => {
    scene = one_day_missed(missed)
    move_clock(24h)
    scene.count(6, 100)
    shown = warnings(scene.ann.open_tab(scene.address()))
    expect if missed == 5 { shown.is_empty() } else { shown == [late_count_warning] }
  })
}

test "when the run falls short, everyone is warned of the whole season's missing counts"
    with scenarios, test_tabs {
  play(() => {
    scene = one_day_missed()
    move_clock(24h * 27)

    // It's April 1, and the sessions have ended.
    for name in ["ann", "bo", "cy"] {
      tab = signed_in(name).open_tab(scene.address(), browser: "{name}'s phone")
      expect banner(tab)[0] == "The run fell short"
      expect warnings(tab) == ["27 days have no count. A late count could change this result."]
    }

    admin = signed_in("admin")
    admin.send(Server.pools.call_off(scene.id))
    expect warnings(admin.open_tab(scene.address())) == []
  })
}

// ## A page that's left open
// A wait of over ten minutes moves the clock in jumps, which upsets any page that follows changes,
// even in Stet's starter. Jumps of 36 seconds make the server think that it was paused, and log
// that it reached Config.max_running. A hundred jumps over some numbers of days, such as 20, stop
// the scene with "more than 1000 requests with no time passing". So these tests take few jumps.

test "pages that are left open for days keep up, and don't strain the server"
    with scenarios, test_tabs {
  set_time_limit(2m)
  play(() => {
    scene = mid_run()
    (pool, account) = (scene.ann.open_tab(scene.address()), scene.ann.open_tab("/account"))
    wait(62h + 55m, jumps: 10)

    // These ten minutes pass in full, and include midnight.
    expect pool.is_enabled("Mar 8")
    since = checkpoint()
    wait(10m)
    expect since.log_lines() == []
    expect pool.is_disabled("Mar 8") and pool.is_enabled("Mar 9")

    scene.count(8, 400)
    _ = scene.ann.send(Server.account.rename(Edit.of("ann", "Annie")))
    expect becomes_true(
      5s,
      () => pool.is_visible("You win 100 points") and account.is_visible("Annie"),
    )
  })
}

test "a page that outlasts its session asks for a sign-in, and then catches up"
    with scenarios, test_tabs {
  play(() => {
    _ = open_pool()
    tab = joined("ann").open_tab("/")
    move_clock(24h * 31)
    expect becomes_true(1m, () => tab.is_visible("Your session has ended."))
    wait(1m)
    sign_in_by_form(tab, "ann", "a-password")
    expect becomes_true(5s, () => tab.is_visible("Fell short"))
  })
}

// ## The chart
// Each of March's 31 days is 3.226% of the width, and the top is 1,250 fish.

fn style(tab: BrowserTab, selector: Str) -> Text {
  (tab.attribute(css(selector), "style") else "").replace(" ", "").replace(";", " ").trim()
}

test "the chart draws the running total above each player's stretch" with scenarios, test_tabs {
  play(() => {
    scene = mid_run()
    tab = scene.ann.open_tab(scene.address())
    expect tab.attribute(css(".total"), "points") == "1.61,92.00 4.84,76.00 11.29,52.00"
    expect style(tab, ".totals .target") == "bottom:80%"
    expect style(tab, ".marker") == "left:14.52%" and tab.texts(css(".marker")) == ["Today"]
    expect tab.texts(css(".gridline")) == ["0", "200", "400", "600", "800", "1,000", "1,200"]

    // The stretches are March 1 to 4, 5 to 9, and 10 to 31.
    expect tab.texts(css("li .name")) == ["cy", "ann", "bo"]
    expect [1, 2, 3].map(lane => style(tab, "li:nth-child({lane}) .stretch"))
      == ["left:0% width:12.9%", "left:12.9% width:16.13%", "left:29.03% width:70.97%"]
    expect style(tab, ".mine .guess") == "left:17.74%"
    expect tab.texts(css(".out .name")) == ["cy"]

    tab.hover(css(".day-columns > :nth-child(4)"))
    expect tab.is_visible("Mar 4 · 300 fish, 600 in all · cy is nearest")
  })
}

test "the chart marks the target's day and the winner" with scenarios, test_tabs {
  play(() => {
    scene = mid_run()
    wait(144h)
    scene.count(10, 400)
    tab = scene.ann.open_tab(scene.address())
    expect style(tab, ".marker") == "left:30.65%" and tab.texts(css(".marker")) == ["Mar 10"]
    expect tab.texts(css(".won .name")) == ["bo"] and tab.texts(css(".out .name")) == ["cy", "ann"]
  })
}

fn stats(tab: BrowserTab) -> List<Text> {
  tab.texts(css(".stats div > *")).chunks(3).map(stat => stat.join(" | "))
}

test "the forecast and last season's run are in the figures and on the chart"
    with scenarios, test_tabs {
  play(() => {
    scene = mid_run()
    for (species, year) in [("STEELHEAD", 2026), ("Steelhead", 2025), ("Coho", 2026)] {
      (first_day, last_day) = (Date { ..march(1), year }, Date { ..march(4), year })
      (admin, id) = open_pool(Terms { ..steelhead(), species, target: 100, first_day, last_day })
      admin.send(Server.counts.enter(id, first_day, 250))
      if species == "STEELHEAD" { admin.send(Server.counts.enter(id, last_day, 1000)) }
    }

    tab = scene.ann.open_tab(scene.address())
    expect stats(tab) == [
      "Fish so far | 600 | 400 to go",
      "Latest count | 300 | On Mar 4",
      "Target, at this pace | Mar 7 | 600 fish in 4 days",
      "Target, in 2026 | Mar 4 | 1,250 fish that season",
    ]
    expect tab.attribute(css(".forecast"), "points") == "11.29,52.00 20.97,20.00"
    expect tab.attribute(css(".earlier"), "points") == "1.61,80.00 11.29,0.00"
  })
}

test "the forecast names no day for a run that has stalled, or is too slow for its season"
    with scenarios, test_tabs {
  play(() => {
    scene = rivals()
    scene.admin.send(Server.counts.enter(scene.id, march(1), 0))
    tab = scene.ann.open_tab("/pools/{scene.id}")
    expect stats(tab)[2] == "Target, at this pace | Not in sight | 0 fish in 1 day"
    scene.admin.send(Server.counts.enter(scene.id, march(2), 10))
    tab.reload()
    expect stats(tab)[2] == "Target, at this pace | After Mar 31 | 10 fish in 2 days"
  })
}

test "an earlier season isn't shown if it was called off, or has no counts" with scenarios {
  play(() => {
    (admin, id) = open_pool()
    for year in [2024, 2025, 2026] {
      (first_day, last_day) = (Date { ..march(1), year }, Date { ..march(4), year })
      (_, earlier) = open_pool(Terms { ..steelhead(), first_day, last_day })
      if year != 2026 { admin.send(Server.counts.enter(earlier, first_day, 250)) }
      if year == 2025 { admin.send(Server.pools.call_off(earlier)) }
    }

    expect admin.send(Server.reports.earlier_run(id))?.season == 2024
  })
}

test "last winter's run is on the chart, though its counting began before New Year"
    with scenarios, test_tabs {
  play(() => {
    (admin, id) = open_pool()
    (first_day, last_day) =
      (Date { year: 2025, month: 12, day: 28 }, Date { ..march(31), year: 2026 })
    (_, earlier) = open_pool(Terms { ..steelhead(), first_day, last_day })
    admin.send(Server.counts.enter(earlier, Date { ..march(1), year: 2026 }, 250))
    admin.send(Server.counts.enter(earlier, Date { ..march(4), year: 2026 }, 1000))
    expect admin.open_tab("/pools/{id}").attribute(css(".earlier"), "points")
      == "1.61,80.00 11.29,0.00"
  })
}

type DayOfYear = Int where 0 <= it <= 364
type YearsAgo = Int where 1 <= it <= 3
type Lead = Int where 0 <= it <= 200

fn after(day: Date, days: Int) -> Date { day.plus_days(days) else panic("it's near 2026") }

// This season starts on any day of 2026, and lasts up to a year. The earlier run has a count on one
// of its dates, and its own counting began up to 200 days before that.
test "an earlier run's count is charted on the same date of this season, whenever each began" (
  start: DayOfYear,
  length: DayOfYear,
  counted: DayOfYear,
  years_ago: YearsAgo,
  lead: Lead,
) with scenarios {
  first_day = after(Date { year: 2026, month: 1, day: 1 }, start)
  day = after(first_day, counted % (length + 1))
  then = Date { ..day, year: day.year - years_ago }
  earlier = Terms { ..steelhead(), first_day: after(then, -lead), last_day: then }
  play(() => {
    (admin, id) = open_pool(Terms { ..steelhead(), first_day, last_day: after(first_day, length) })
    admin.send(Server.counts.enter(open_pool(earlier).1, then, 250))
    shown = admin.send(Server.reports.earlier_run(id))
    if earlier.first_day.year == 2026 {
      expect shown is none
    } else {
      expect shown?.counts == [DailyCount { day, fish: 250 }]
    }
  })
}
