import calls { Edit }
import test_tabs { css }
import time { Date }
import server/scenarios { becomes_true, move_clock }
import ../share/terms { Terms }
import ./counts
import ./main { play }
import ./people
import ./reports
import ./helpers/pages { banner, preview_by_page, table_rows }
import ./helpers/samples { coho, march, steelhead }
import ./helpers/scenes { Scene, mid_run, rivals }
import ./helpers/server { claiming, crash_and_restart, moving, open_pool, set_clock }
import ./helpers/users { invited, joined }

// Three pools reach their targets on March 6, and a fourth is still open. Ann wins this season's
// steelhead for 100. Bo moves once in each of the other two, and wins them for 50.
fn three_results() -> Scene {
  scene = mid_run()
  last_season = Terms {
    ..steelhead(),
    species: "steelhead",
    first_day: Date { year: 2026, month: 12, day: 1 },
  }

  others = [last_season, Terms { ..steelhead(), species: "Coho" }].map(terms => open_pool(terms).1)
  for id in others {
    scene.ann.send(claiming(id, 10))
    scene.bo.send(claiming(id, 20))
    scene.bo.send(moving(id, 20, 8))
  }

  move_clock(24h)
  scene.count(6, 400)
  for id in others { scene.admin.send(Server.counts.enter(id, march(6), 1000)) }
  scene.cy.send(claiming(open_pool(Terms { ..steelhead(), species: "Pink" }).1, 7))
  scene
}

test "points add up across seasons and species, and last through a restart"
    with scenarios, test_tabs {
  play(() => {
    scene = three_results()
    crash_and_restart()
    tab = scene.cy.open_tab("/")
    tab.click("Standings")
    expect table_rows(tab) == [
      "1 a ann | 100 | 1 | 3 | 0 | 2.7 days",
      "1 b bo | 100 | 2 | 3 | 3 | 3.3 days",
      "3 c cy | 0 | 0 | 1 | 0 | 4.0 days",
    ]
    expect tab.texts(css(".leaders div > *"))
      == ["ann", "1st · 100 points", "bo", "1st · 100 points"]
    expect tab.texts(css(".is-me")) == ["c cy"]
  })
}

test "the standings can be narrowed to a season, a species or both" with scenarios, test_tabs {
  play(() => {
    scene = three_results()
    choices = scene.cy.send(Server.standings.of(none, none))
    expect choices.seasons == [2027, 2026] and choices.species == ["Coho", "steelhead"]

    tab = scene.cy.open_tab("/standings")
    tab.type("Species", "steelhead")
    expect tab.texts(css(".leaders div > *"))
      == ["ann", "1st · 100 points", "bo", "2nd · 50 points"]
    tab.type("Season", "2026")
    expect table_rows(tab)
      == ["1 b bo | 50 | 1 | 1 | 1 | 2.0 days", "2 a ann | 0 | 0 | 1 | 0 | 4.0 days"]
    tab.type("Species", "Coho")
    expect tab.is_visible("No pool has been won yet.")
  })
}

test "a species is the same whatever kind of space its name has" with scenarios {
  space = each("\u{a0}", "\u{3000}")
  play(() => {
    ids = [("King Salmon", 2026), ("King{space}Salmon", 2027)].map(((species, year)) => {
      (first_day, last_day) = (Date { ..march(1), year }, Date { ..march(31), year })
      (admin, id) = open_pool(Terms { ..steelhead(), species, first_day, last_day })
      admin.send(Server.counts.enter(id, first_day, 1000))
      id
    })

    ann = joined("ann")
    expect ann.send(Server.standings.of(none, none)).species == ["King Salmon"]
    earlier = ann.send(Server.reports.earlier_run(ids[1]))
    expect earlier?.season == 2026 and earlier?.counts.size == 1
  })
}

test "a correction that undoes a win takes back its points" with scenarios, test_tabs {
  play(() => {
    scene = mid_run()
    scene.count(5, 400)
    tab = joined("di").open_tab("/standings")
    expect tab.is_visible("1st · 100 points")
    _ = scene.admin.send(Server.counts.correct(scene.id, march(5), Edit.of(400, 40)))
    expect becomes_true(5s, () => tab.is_visible("No pool has been won yet."))
  })
}

test "a disabled player keeps their day, and can still win" with scenarios {
  play(() => {
    ((admin, id), (ann, ann_id)) = (open_pool(), invited("ann"))
    ann.send(claiming(id, 2))
    admin.send(Server.people.set_disabled(ann_id, true))
    expect admin.send(claiming(id, 2)) fails e
      and e.message.starts_with("ann already has that day.")
    admin.send(claiming(id, 3))
    move_clock(24h)
    admin.send(Server.counts.enter(id, march(2), 1000))
    expect admin.send(Server.standings.of(none, none)).rows.map(row => (row.name, row.points))
      == [("ann", 100), ("Admin", 0)]
  })
}

test "a win with no points left is a win, but makes nobody a leader" with scenarios, test_tabs {
  set_time_limit(2m)
  play(() => {
    scene = rivals(Terms { ..coho(), prize: 1 })
    scene.ann.send(moving(scene.id, 10, 8, points: 0))
    set_clock(8, 12h)
    office = scene.admin.open_tab("/pools/import")
    preview_by_page(office, "Date,Coho\n2027-03-08,1000")
    expect office.texts(css("article p.changed"))
      == ["After: Target reached on Mar 8. ann wins 0 points. 0 claims or moves are set aside."]

    scene.admin.send(Server.counts.enter(scene.id, march(8), 1000))
    tab = scene.bo.open_tab("/pools/{scene.id}")
    expect banner(tab) == [
      "ann wins 0 points",
      "The 1,000th fish passed on Mar 8. The winning guess was Mar 8, spot on.",
    ]
    tab.click("Standings")
    expect table_rows(tab)
      == ["1 a ann | 0 | 1 | 1 | 1 | 0.0 days", "1 b bo | 0 | 0 | 1 | 0 | 8.0 days"]
    expect tab.count(css(".leaders")) == 0
  })
}
