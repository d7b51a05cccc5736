import test_tabs { BrowserTab, css }
import server/scenarios { TestClient, wait }
import ../share/run { Fish }
import ./account { joined }
import ./counts
import ./main { play }
import ./picks { claiming, moving, open_pool }
import ./pools { march, steelhead }

pub data Scene { id: Text, admin: TestClient, ann: TestClient, bo: TestClient, cy: TestClient }

// It's March 5. Cy has March 2, Ann has March 6, and Bo has moved to March 12. So far 600 fish have
// been counted, and March 3 has no count.
pub fn mid_run() -> Scene {
  (admin, id) = open_pool()
  scene = Scene { id, admin, ann: joined("ann"), bo: joined("bo"), cy: joined("cy") }
  scene.ann.send(claiming(id, 6))
  scene.bo.send(claiming(id, 20))
  scene.cy.send(claiming(id, 2))
  wait(96h)
  scene.count(1, 100)
  scene.count(4, 300)
  scene.count(2, 200)
  scene.bo.send(moving(id, 20, 12))
  scene
}

pub fn Scene.count(self, day: Int, fish: Fish) {
  @admin.send(Server.counts.enter(@id, march(day), fish))
}

pub fn Scene.address(self) -> Text { "/pools/{@id}" }

// Returns each row of the table on the screen, with a bar between its cells.
pub fn table_rows(tab: BrowserTab) -> List<Text> {
  tab.texts(css("tbody td")).chunks(tab.count(css("thead th"))).map(cells => cells.join(" | "))
}

test "an open pool's card has its total, its players and the reader's own day"
    with scenarios, test_tabs {
  play(() => {
    scene = mid_run()
    expect scene.bo.open_tab("/").texts(css("article p"))
      == ["Mar 1 – Mar 31 · 3 players", "600 of 1,000 fish", "Your day is Mar 12, for 50 points."]
    expect scene.admin.open_tab("/").is_visible("Claim a day, for 100 points →")
  })
}

test "past pools are listed with their results, latest first" with scenarios, test_tabs {
  play(() => {
    scene = mid_run()
    _ = open_pool(Terms { ..steelhead(), species: "Coho", first_day: march(2), last_day: march(9) })
    wait(96h)
    expect scene.ann.send(Server.reports.all_pools())[0].phase is :open
    wait(24h)
    scene.count(10, 450)
    tab = scene.ann.open_tab("/")
    expect tab.is_visible("No pool is open. A technician opens one before each run.")
    expect table_rows(tab) == [
      "Coho 2027 | Fell short |  |  |  | 0",
      "Steelhead 2027 | Target reached | Mar 10, 2027 | bo | 50 | 1,050",
    ]
  })
}
