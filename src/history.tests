import calls { Edit }
import test_tabs
import server/scenarios { wait }
import ./counts
import ./main { play }
import ./picks { moving }
import ./pools { march }
import ./reports { mid_run, table_rows }

test "the history has each claim, move, count and correction, newest first"
    with scenarios, test_tabs {
  play(() => {
    scene = mid_run()
    wait(24h)
    scene.cy.send(moving(scene.id, 2, 7))
    wait(1h)
    scene.count(6, 40)
    wait(1h)
    _ = scene.admin.send(Server.counts.correct(scene.id, march(6), Edit.of(40, 400)))

    tab = scene.ann.open_tab(scene.address())
    tab.click("History")
    rows = table_rows(tab)
    expect rows[0].contains("| Mar 6, 2027, 11:")
    expect rows.map(row => Text(row.cut_text(" | Mar").0)) == [
      "Corrected Mar 6 from 40 to 400 fish | Admin",
      "Counted 40 fish for Mar 6 | Admin",
      "Moved from Mar 2 to Mar 7 (set aside, since it wasn't made before the target's day) | cy",
      "Moved from Mar 20 to Mar 12 | bo",
      "Counted 200 fish for Mar 2 | Admin",
      "Counted 300 fish for Mar 4 | Admin",
      "Counted 100 fish for Mar 1 | Admin",
      "Claimed Mar 2 | cy",
      "Claimed Mar 20 | bo",
      "Claimed Mar 6 | ann",
    ]
  })
}

test "each correction shows the figure just before it" with scenarios {
  play(() => {
    scene = mid_run()
    for (from, to) in [(300, 30), (30, 33)] {
      wait(1m)
      _ = scene.admin.send(Server.counts.correct(scene.id, march(4), Edit.of(from, to)))
    }

    events = scene.ann.send(Server.history.of_pool(scene.id))
    expect events[..2].map(event => event.deed)
      == [:corrected(march(4), 30, 33), :corrected(march(4), 300, 30)]
  })
}
