import calls { Edit }
import tasks
import test_tabs { css }
import server/scenarios { start, wait }
import ./counts
import ./main { play }
import ./pools
import ./helpers/pages { deeds, table_rows }
import ./helpers/samples { coho, march }
import ./helpers/scenes { before_a_move, mid_run, undone_after_midnight }
import ./helpers/server { claiming, crash_and_restart, moving, open_pool, undoing }
import ./helpers/users { invited, joined }
import ./helpers/weir { weir }

test "the history has each claim, move, count and correction, newest first"
    with scenarios, test_tabs {
  play(() => {
    scene = mid_run()
    wait(24h)
    scene.cy.send(moving(scene.id, 2, 7))
    wait(1h)
    scene.count(6, 40)
    wait(1h)
    _ = scene.admin.send(Server.counts.correct(scene.id, march(6), Edit.of(40, 400)))

    tab = scene.ann.open_tab(scene.address())
    tab.click("History")
    expect table_rows(tab)[0].contains("| Mar 6, 2027, 11:")
    expect deeds(tab) == [
      "Corrected Mar 6 from 40 to 400 fish | Admin",
      "Counted 40 fish for Mar 6 | Admin",
      "Moved from Mar 2 to Mar 7 (set aside, since it wasn't made before the target's day) | cy",
      "Moved from Mar 20 to Mar 12 | bo",
      "Counted 200 fish for Mar 2 | Admin",
      "Counted 300 fish for Mar 4 | Admin",
      "Counted 100 fish for Mar 1 | Admin",
      "Claimed Mar 2 | cy",
      "Claimed Mar 20 | bo",
      "Claimed Mar 6 | ann",
    ]
  })
}

test "the history marks just the move that was undone, and lists its undo"
    with scenarios, test_tabs {
  play(() => {
    scene = before_a_move()
    scene.ann.send(moving(scene.id, 10, 20))
    scene.ann.send(moving(scene.id, 20, 22, points: 25))
    scene.bo.send(moving(scene.id, 16, 17))
    wait(2m)
    scene.ann.send(undoing(scene.id, 3))
    scene.ann.send(moving(scene.id, 20, 23, points: 25))

    tab = scene.bo.open_tab("/pools/{scene.id}?show=history")
    expect table_rows(tab)[1].contains("| Mar 5, 2027, 12:02")
    expect deeds(tab) == [
      "Moved from Mar 20 to Mar 23 | ann",
      "Undid a move, and went back to Mar 20 | ann",
      "Moved from Mar 16 to Mar 17 | bo",
      "Moved from Mar 20 to Mar 22 (undone) | ann",
      "Moved from Mar 10 to Mar 20 | ann",
      "Claimed Mar 16 | bo",
      "Claimed Mar 10 | ann",
    ]
  })
}

const aside = " (set aside, since it wasn't made before the target's day)"

test "an undo that's set aside is counted apart, and a move that stands isn't marked undone"
    with scenarios, test_tabs {
  (reached_on, mark, warning) = each(
    (9, " (undone){aside}", "1 claim or move and 1 undo were set aside."),
    (10, "", "1 undo was set aside."),
  )
  play(() => {
    scene = undone_after_midnight(9)
    scene.admin.send(Server.counts.enter(scene.id, march(reached_on), 1000))
    tab = scene.bo.open_tab("/pools/{scene.id}?show=history")
    expect tab.texts(css(".alert"))[0].starts_with(warning)
    expect deeds(tab)[1..3] == [
      "Undid a move, and went back to Mar 10{aside} | ann",
      "Moved from Mar 10 to Mar 31{mark} | ann",
    ]
  })
}

test "each correction shows the figure just before it" with scenarios {
  play(() => {
    scene = mid_run()
    for (from, to) in [(300, 30), (30, 33)] {
      wait(1m)
      _ = scene.admin.send(Server.counts.correct(scene.id, march(4), Edit.of(from, to)))
    }

    events = scene.ann.send(Server.history.of_pool(scene.id))
    expect events[..2].map(event => event.deed)
      == [:corrected(march(4), 30, 33), :corrected(march(4), 300, 30)]
  })
}

test "only the figures that came from a sheet are marked so, whatever corrects them"
    with scenarios, test_tabs {
  play(() => {
    scene = weir()
    scene.save("Date,Pink\n2027-03-01,5")
    wait(1h)
    _ = scene.admin.send(Server.counts.correct(scene.pink, march(1), Edit.of(5, 6)))
    wait(1h)
    scene.save("Date,Pink\n2027-03-01,7", should_replace: true)

    tab = scene.ann.open_tab("/pools/{scene.pink}?show=history")
    expect deeds(tab) == [
      "Corrected Mar 1 from 6 to 7 fish, from a sheet | tess",
      "Corrected Mar 1 from 5 to 6 fish | Admin",
      "Counted 5 fish for Mar 1, from a sheet | tess",
    ]
    expect table_rows(tab)[0].contains("| Mar 9, 2027, 2:00")
  })
}

test "a won pool that's relabeled, corrected and called off shows it all, even after a restart"
    with scenarios, test_tabs {
  play(() => {
    ((admin, id), ann, (tess, _)) = (open_pool(coho()), joined("ann"), invited("tess", :technician))
    ann.send(claiming(id, 12))
    tess.send(Server.counts.enter(id, march(1), 1000))
    wait(1h)
    pink = Terms { ..coho(), species: "Pink", first_day: Date { year: 2026, month: 12, day: 21 } }
    _ = tess.send(Server.pools.update(id, Edit.of(coho(), pink)))

    // These change nothing, so they add nothing.
    form = tess.open_tab("/pools/{id}/edit")
    form.click("Save")
    expect form.address() == "/pools/{id}"
    _ = tess.send(Server.pools.update(id, Edit.of(pink, Terms { ..pink, species: " Pink " })))
    expect tess.send(Server.pools.update(id, Edit.of(pink, Terms { ..pink, prize: 500 }))) fails e
      and e.message.contains("are fixed")

    _ = admin.send(Server.counts.correct(id, march(1), Edit.of(1000, 999)))
    wait(1h)
    admin.send(Server.pools.call_off(id))

    tab = ann.open_tab("/pools/{id}?show=history")
    expect deeds(tab) == [
      "Called off the pool | Admin",
      "Corrected Mar 1 from 1,000 to 999 fish | Admin",
      "Changed the species from Coho to Pink; the start from Mar 1, 2027 to Dec 21, 2026 | tess",
      "Counted 1,000 fish for Mar 1 | tess",
      "Claimed Mar 12 | ann",
    ]
    rows = table_rows(tab)
    expect rows[0].contains("| Mar 1, 2027, 11:") and rows[2].contains("| Mar 1, 2027, 10:")

    crash_and_restart()
    tab.reload()
    expect table_rows(tab) == rows
  })
}

test "an edit of any term is listed with its old and new value, in its own pool"
    with scenarios, test_tabs {
  play(() => {
    ((admin, id), (_, other_id)) = (open_pool(coho()), open_pool(coho()))
    richer = Terms { ..coho(), target: 2500, prize: 1, zone: "America/Anchorage" }
    longer = Terms { ..richer, last_day: Date { ..march(1), year: 2028, month: 2 } }
    unlimited = Terms { ..longer, last_day_to_join: none }
    for (from, to) in [
      (coho(), richer),
      (richer, longer),
      (longer, unlimited),
      (unlimited, longer),
    ] {
      _ = admin.send(Server.pools.update(id, Edit.of(from, to)))
    }

    expect deeds(admin.open_tab("/pools/{id}?show=history")) == [
      "Changed the last day to join from none to Mar 2, 2027 | Admin",
      "Changed the last day to join from Mar 2, 2027 to none | Admin",
      "Changed the end from Mar 31, 2027 to Feb 1, 2028 | Admin",
      "Changed the target from 1,000 fish to 2,500 fish; the prize from 100 points to 1 point; the time zone from UTC to America/Anchorage | Admin",
    ]
    expect admin.send(Server.history.of_pool(other_id)) == []
  })
}

test "when two technicians edit at once, just the edit that's saved is listed" with scenarios {
  play(() => {
    simulate(only: [], () => {
      ((admin, id), (tess, _)) = (open_pool(coho()), invited("tess", :technician))
      tries = [(admin, "Admin", "Pink"), (tess, "tess", "Chum")]
      statuses = tasks.map_index(2, i => {
        change = Edit.of(coho(), Terms { ..coho(), species: tries[i].2 })
        tries[i].0.post_call(Server.pools.update(id, change)).status()
      })

      expect statuses.count(it => it == 200) == 1
      (client, name, species) = tries[statuses.find(200) else panic("one is saved")]
      expect client.send(Server.history.of_pool(id)).map(it => (it.name, it.deed))
        == [(name, :edited(coho(), Terms { ..coho(), species }))]
    })
  })
}
