import calls { Edit, ExportCall, Seen }
import tasks
import server/scenarios { TestClient, anonymous, checkpoint, kill, move_clock, start }
import ../share/terms { Prize, Terms }
import ./account { joined }
import ./contest { Offer }
import ./counts
import ./history
import ./main { play }
import ./people { invited }
import ./picks { claiming, moving, open_pool }
import ./pools
import ./pools { coho, march }
import ./reports
import ./standings

pub data Slip { id: Text, admin: TestClient, ann: TestClient, bo: TestClient }

// On March 1, Ann claimed March 10 and Bo claimed March 16. It's now noon on March 5, the last day
// to join. Those are picks 0 and 1, so the first move will be number 2.
pub fn before_a_slip(prize: Prize = 100) -> Slip {
  (admin, id) = open_pool(Terms { ..coho(), prize, last_day_to_join: march(5) })
  scene = Slip { id, admin, ann: joined("ann"), bo: joined("bo") }
  free_claim = Seen.of(Offer { held_day: none, points: prize, target: 1000 })
  scene.ann.send(Server.picks.take_day(id, march(10), free_claim))
  scene.bo.send(Server.picks.take_day(id, march(16), free_claim))
  set_clock(5, 12h)
  scene
}

// Sets the server's clock to this time on a day of March, in UTC.
pub fn set_clock(day: Int, time: Duration) {
  move_clock(Duration.from_ms((march(day).start_of_day() + time).ms() - checkpoint().at))
}

pub fn undoing(id: Str, number: Int) -> ExportCall<()> { Server.undos.undo_move(id, number) }

// Ann's day, points and moves.
fn Slip.anns_guess(self) -> (Int, Int, Int) {
  me = @ann.send(Server.reports.pool(@id)).me else panic("Ann has claimed")
  (me.day.day, me.points, me.moves)
}

// Returns why the undo was refused, having checked that it changed nothing.
fn Slip.refusal(self, player: TestClient, number: Int) -> Text {
  (pool, history) = (Server.reports.pool(@id), Server.history.of_pool(@id))
  before = (@admin.send(pool), @admin.send(history))
  _ = player.send(undoing(@id, number)) catch e {
    expect e.kind is :invalid | :forbidden  // A broken rule would be a 500.
    expect (@admin.send(pool), @admin.send(history)) == before
    return Text(e.message)
  }

  panic("the undo was accepted")
}

const too_late = "A move can only be undone in the five minutes after it."
const moved_since = "You've moved again since, so that move can't be undone."
const not_yours = "You can only undo a move of your own."

test "the five minutes begin with the move, and exactly five is too late" {
  made = Move {
    number: 2,
    from: march(10),
    to: march(20),
    made_on: march(5),
    at: march(5).start_of_day(),
  }

  expect [-1us, 0s, 5m - 1us, 5m, 24h].map(age => made.time_left_to_undo(made.at + age))
    == [none, some(5m), some(1us), none, none]
}

test "the server refuses an undo at five minutes, or if its clock has gone back before the move"
    with scenarios {
  play(() => {
    scene = before_a_slip()
    scene.ann.send(moving(scene.id, 10, 20))
    move_clock(each(5m, -1h))
    expect scene.refusal(scene.ann, 2) == too_late
    expect scene.anns_guess() == (20, 50, 1)
  })
}

test "only the latest move can be undone, and only once" with scenarios {
  play(() => {
    scene = before_a_slip()
    scene.ann.send(moving(scene.id, 10, 20))
    move_clock(1m)
    scene.ann.send(moving(scene.id, 20, 22, points: 25))
    expect scene.refusal(scene.ann, 2) == moved_since
    move_clock(1m)
    scene.ann.send(undoing(scene.id, 3))
    expect scene.anns_guess() == (20, 50, 1)
    expect [2, 3, 4].map(number => scene.refusal(scene.ann, number))
      == [moved_since, "You've already undone that move.", "An undo can't be undone."]

    // The same move, made again, is another move.
    scene.ann.send(moving(scene.id, 20, 22, points: 25))
    expect scene.refusal(scene.ann, 3) == "You've already undone that move."
    scene.ann.send(undoing(scene.id, 5))
    expect scene.anns_guess() == (20, 50, 1)
  })
}

test "an undo goes back to a day that has passed, and its move isn't in the standings"
    with scenarios {
  play(() => {
    (scene, (tess, _)) = (before_a_slip(), invited("tess", :technician))
    set_clock(12, 12h)
    scene.ann.send(moving(scene.id, 10, 20))
    scene.ann.send(undoing(scene.id, 2))
    expect scene.anns_guess() == (10, 100, 0)
    scene.ann.send(moving(scene.id, 10, 21))
    set_clock(22, 12h)
    tess.send(Server.counts.enter(scene.id, march(19), 1000))
    expect scene.bo.send(Server.standings.of(none, none)).rows
        .map(it => (it.name, it.points, it.moves))
      == [("ann", 50, 1), ("bo", 0, 0)]
  })
}

test "an undo gives back the points that were rounded away" with scenarios {
  (prize, halved) = each((25, 12), (1, 0))
  play(() => {
    scene = before_a_slip(prize)
    scene.ann.send(moving(scene.id, 10, 20, halved))
    expect scene.anns_guess() == (20, halved, 1)
    scene.ann.send(undoing(scene.id, 2))
    expect scene.anns_guess() == (10, prize, 0)
  })
}

test "nobody undoes a first claim, or someone else's move" with scenarios {
  play(() => {
    (scene, cy, (_, other_id)) = (before_a_slip(), joined("cy"), open_pool())
    cy.send(claiming(scene.id, 25))
    expect scene.refusal(cy, 2) == "A first claim can't be undone."
    scene.ann.send(moving(scene.id, 10, 20))
    scene.bo.send(moving(scene.id, 16, 17))
    expect scene.refusal(scene.bo, 3) == not_yours and scene.refusal(scene.admin, 3) == not_yours
    for number in [-1, 5, Int.max_value()] { expect scene.refusal(scene.ann, number) == not_yours }
    expect anonymous().send(undoing(scene.id, 3)) fails e and e.kind is :signed_out
    expect scene.ann.send(undoing(other_id, 3)) fails e and e.message == not_yours

    // Bo's later move doesn't stop her.
    scene.ann.send(undoing(scene.id, 3))
    expect scene.anns_guess() == (10, 100, 0)
  })
}

test "366 moves can each be undone, and then there are none left" with scenarios {
  set_time_limit(2m)
  play(() => {
    scene = before_a_slip()
    for made in 0..366 {
      scene.ann.send(moving(scene.id, 10, 20))
      scene.ann.send(undoing(scene.id, 2 + 2 * made))
    }

    expect scene.anns_guess() == (10, 100, 0)
    expect scene.ann.send(moving(scene.id, 10, 20)) fails e
      and e.message == "You've made all the moves that one pool allows."
  })
}

// ## Where an undo meets the pool's other rules

test "an undo is refused while someone else holds the day that was left" with scenarios {
  play(() => {
    scene = before_a_slip()
    scene.ann.send(moving(scene.id, 10, 20))
    scene.bo.send(moving(scene.id, 16, 10))
    expect scene.refusal(scene.ann, 2)
      == "bo now has the day that you left, so your move can't be undone."
    scene.bo.send(undoing(scene.id, 3))
    scene.ann.send(undoing(scene.id, 2))
    expect scene.anns_guess() == (10, 100, 0)
  })
}

test "an undo is refused once the target is reached, or the pool is called off" with scenarios {
  play(() => {
    scene = before_a_slip()
    scene.ann.send(moving(scene.id, 10, 20))
    scene.admin.send(Server.counts.enter(scene.id, march(5), 1000))
    expect scene.refusal(scene.ann, 2) == "The target has been reached, so nobody can undo a move."
    _ = scene.admin.send(Server.counts.correct(scene.id, march(5), Edit.of(1000, 100)))
    scene.ann.send(undoing(scene.id, 2))

    scene.ann.send(moving(scene.id, 10, 21))
    scene.admin.send(Server.pools.call_off(scene.id))
    expect scene.refusal(scene.ann, 4) == "This pool has been called off."
  })
}

// Ann moves to March 31 at 23:58 on this day, and undoes it at 00:01.
pub fn undone_after_midnight(day: Int) -> Slip {
  scene = before_a_slip()
  set_clock(day, 23h + 58m)
  scene.ann.send(moving(scene.id, 10, 31))
  move_clock(3m)
  scene.ann.send(undoing(scene.id, 2))
  scene
}

test "an undo on the target's day can't change the result" with scenarios {
  (reached_on, winner, guess) =
    each((9, "ann", (10, 100, 0)), (10, "bo", (31, 50, 1)), (11, "ann", (10, 100, 0)))
  play(() => {
    scene = undone_after_midnight(9)
    set_clock(11, 12h)
    scene.admin.send(Server.counts.enter(scene.id, march(reached_on), 1000))
    expect scene.bo.send(Server.reports.pool(scene.id)).winner?.name == winner
    expect scene.anns_guess() == guess
  })
}

test "a move can be undone on the season's last day, when no day is left to choose" with scenarios {
  play(() => {
    expect undone_after_midnight(30).anns_guess() == (10, 100, 0)
  })
}

// ## Races and crashes

test "when two undos race a move to the day that was left, just one of the three is saved"
    with scenarios {
  play(() => {
    scene = before_a_slip()
    scene.ann.send(moving(scene.id, 10, 20))
    statuses = simulate(
      only: [],
      () => tasks.all(
        () => scene.ann.post_call(undoing(scene.id, 2)).status(),
        () => scene.ann.post_call(undoing(scene.id, 2)).status(),
        () => scene.bo.post_call(moving(scene.id, 16, 10)).status(),
      ),
    )

    expect scene.bo.send(Server.reports.pool(scene.id)).players
        .map(it => (it.name, it.day.day, it.points))
      == match statuses {
        (200, 400, 400) | (400, 200, 400) => [("ann", 10, 100), ("bo", 16, 100)]
        (400, 400, 200) => [("bo", 10, 50), ("ann", 20, 50)]
        else => panic("one is accepted, and the others are refused")
      }
  })
}

test "an undo is saved once, even if the server crashes and it's sent again" with scenarios {
  play(() => {
    scene = before_a_slip()
    scene.ann.send(moving(scene.id, 10, 20))
    scene.ann.send(moving(scene.id, 20, 22, points: 25))
    same_call = scene.ann.with_header("idempotency-key", "the-undo")
    _ = simulate(() => same_call.post_call(undoing(scene.id, 3)))
    same_call.send(undoing(scene.id, 3))
    kill()
    start([])
    expect scene.anns_guess() == (20, 50, 1)
  })
}

// An undo restores the price that the move was agreed at, so only its key marks it as a repeat.
test "a move that arrives again after its undo isn't made again" with scenarios {
  play(() => {
    scene = before_a_slip()
    same_call = scene.ann.with_header("idempotency-key", "the-move")
    same_call.send(moving(scene.id, 10, 20))
    scene.ann.send(undoing(scene.id, 2))
    same_call.send(moving(scene.id, 10, 20))
    expect scene.anns_guess() == (10, 100, 0)
  })
}
