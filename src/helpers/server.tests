// What scenes ask of the server.
//
// `Server.FILE.NAME(…)` makes the call that the page would. A client's `send` sends it and returns
// the result, or fails as it would on the page. `post_call` returns the whole reply.
import calls { ExportCall, Seen }
import server/scenarios { TestClient, checkpoint, kill, move_clock, start }
import ../../share/terms { Terms }
import ../picks
import ../picks { PickOffer }
import ../pools
import ../reports
import ../undos
import ./samples { march, steelhead }
import ./users { signed_in }

// Returns the admin, and the id of the pool that they've opened.
pub fn open_pool(terms: Terms = steelhead()) -> (TestClient, Text) {
  admin = signed_in("admin")
  id = admin.send(Server.pools.open(terms))
  (admin, id)
}

// These two are for days of March. `terms` has the pool's stakes.
pub fn claiming(id: Str, day: Int, terms: Terms = steelhead()) -> ExportCall<()> {
  free_claim = PickOffer { held_day: none, points: terms.prize, target: terms.target }
  Server.picks.take_day(id, march(day), Seen.of(free_claim))
}

pub fn moving(
  id: Str,
  from: Int,
  to: Int,
  points: Int = 50,
  terms: Terms = steelhead(),
) -> ExportCall<()> {
  price = PickOffer { held_day: march(from), points, target: terms.target }
  Server.picks.take_day(id, march(to), Seen.of(price))
}

pub fn undoing(id: Str, number: Int) -> ExportCall<()> { Server.undos.undo_move(id, number) }

// A player's day of March, points and moves.
pub fn guess_of(player: TestClient, id: Str) -> (Int, Int, Int) {
  me = player.send(Server.reports.pool(id)).me else panic("they haven't claimed")
  (me.day.day, me.points, me.moves)
}

// Sets the server's clock to this time on a day of March, in UTC.
pub fn set_clock(day: Int, time: Duration) {
  move_clock(Duration.from_ms((march(day).start_of_day() + time).ms() - checkpoint().at))
}

pub fn crash_and_restart() {
  kill()
  start([])
}
