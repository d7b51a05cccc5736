// Pools that are already under way, for a test to begin from.
import server/scenarios { TestClient, move_clock, wait }
import ../../share/run { Fish }
import ../../share/terms { Prize, Terms }
import ../counts
import ./samples { coho, march, steelhead }
import ./server { claiming, moving, open_pool, set_clock, undoing }
import ./users { invited, joined }

// ## Three players, in the middle of a run

pub data Scene { id: Text, admin: TestClient, ann: TestClient, bo: TestClient, cy: TestClient }

// It's March 5. Cy has March 2, Ann has March 6, and Bo has moved to March 12. So far 600 fish have
// been counted, and March 3 has no count.
pub fn mid_run() -> Scene {
  (admin, id) = open_pool()
  scene = Scene { id, admin, ann: joined("ann"), bo: joined("bo"), cy: joined("cy") }
  scene.ann.send(claiming(id, 6))
  scene.bo.send(claiming(id, 20))
  scene.cy.send(claiming(id, 2))
  wait(96h)
  scene.count(1, 100)
  scene.count(4, 300)
  scene.count(2, 200)
  scene.bo.send(moving(id, 20, 12))
  scene
}

pub fn Scene.count(self, day: Int, fish: Fish) {
  @admin.send(Server.counts.enter(@id, march(day), fish))
}

pub fn Scene.address(self) -> Text { "/pools/{@id}" }

// ## Two players, before anything is counted

pub data Rivals { id: Text, admin: TestClient, ann: TestClient, bo: TestClient }

// On March 1, Ann and Bo claimed these days. It's now noon on March 5. Their claims are picks 0 and
// 1, so the first move will be number 2.
pub fn rivals(terms: Terms = coho(), anns_day: Int = 10, bos_day: Int = 16) -> Rivals {
  (admin, id) = open_pool(terms)
  scene = Rivals { id, admin, ann: joined("ann"), bo: joined("bo") }
  scene.ann.send(claiming(id, anns_day, terms))
  scene.bo.send(claiming(id, bos_day, terms))
  set_clock(5, 12h)
  scene
}

// Ann has March 10 and Bo has March 16, and today is the last day to join.
pub fn before_a_move(prize: Prize = 100) -> Rivals {
  rivals(Terms { ..coho(), prize, last_day_to_join: march(5) })
}

// Ann moves to March 31 at 23:58 on this day, and undoes it at 00:01.
pub fn undone_after_midnight(day: Int) -> Rivals {
  scene = before_a_move()
  set_clock(day, 23h + 58m)
  scene.ann.send(moving(scene.id, 10, 31))
  move_clock(3m)
  scene.ann.send(undoing(scene.id, 2))
  scene
}

// ## The same, with a small run and a technician

pub data Creek { id: Text, admin: TestClient, tess: TestClient, ann: TestClient }

pub fn creek_terms() -> Terms { Terms { ..steelhead(), species: "Coho", target: 600 } }

// Ann has March 3 and Bo has March 4, and it's noon on March 5.
pub fn creek() -> Creek {
  (tess, _) = invited("tess", :technician)
  scene = rivals(creek_terms(), anns_day: 3, bos_day: 4)
  Creek { id: scene.id, admin: scene.admin, tess, ann: scene.ann }
}
