import calls { Edit }
import tasks
import test_tabs { BrowserTab, css }
import server/scenarios { TestClient, anonymous, becomes_true, move_clock, wait }
import ./counts
import ./history
import ./main { play }
import ./pools
import ./reports
import ./standings
import ./helpers/pages { deeds, move_by_page, table_rows }
import ./helpers/samples { march }
import ./helpers/scenes { Rivals, before_a_move, rivals, undone_after_midnight }
import ./helpers/server {
  claiming, crash_and_restart, guess_of, moving, open_pool, set_clock, undoing,
}
import ./helpers/users { invited, joined }

// Returns why the undo was refused, having checked that it changed nothing.
fn Rivals.refusal(self, player: TestClient, number: Int) -> Text {
  (pool, history) = (Server.reports.pool(@id), Server.history.of_pool(@id))
  before = (@admin.send(pool), @admin.send(history))
  _ = player.send(undoing(@id, number)) catch e {
    expect e.kind is :invalid | :forbidden  // A broken rule would be a 500.
    expect (@admin.send(pool), @admin.send(history)) == before
    return Text(e.message)
  }

  panic("the undo was accepted")
}

const too_late = "A move can only be undone in the five minutes after it."
const moved_since = "You've moved again since, so that move can't be undone."
const day_is_taken = "bo now has the day that you left, so your move can't be undone."
const not_yours = "You can only undo a move of your own."

test "the five minutes begin with the move, and exactly five is too late" {
  made = Move {
    number: 2,
    from: march(10),
    to: march(20),
    made_on: march(5),
    at: march(5).start_of_day(),
  }

  expect [-1us, 0s, 5m - 1us, 5m, 24h].map(age => made.time_left_to_undo(made.at + age))
    == [none, some(5m), some(1us), none, none]
}

test "the server refuses an undo at five minutes, or if its clock has gone back before the move"
    with scenarios {
  play(() => {
    scene = before_a_move()
    scene.ann.send(moving(scene.id, 10, 20))
    move_clock(each(5m, -1h))
    expect scene.refusal(scene.ann, 2) == too_late
    expect guess_of(scene.ann, scene.id) == (20, 50, 1)
  })
}

test "only the latest move can be undone, and only once" with scenarios {
  play(() => {
    scene = before_a_move()
    scene.ann.send(moving(scene.id, 10, 20))
    move_clock(1m)
    scene.ann.send(moving(scene.id, 20, 22, points: 25))
    expect scene.refusal(scene.ann, 2) == moved_since
    move_clock(1m)
    scene.ann.send(undoing(scene.id, 3))
    expect guess_of(scene.ann, scene.id) == (20, 50, 1)
    expect [2, 3, 4].map(number => scene.refusal(scene.ann, number))
      == [moved_since, "You've already undone that move.", "An undo can't be undone."]

    // The same move, made again, is another move.
    scene.ann.send(moving(scene.id, 20, 22, points: 25))
    expect scene.refusal(scene.ann, 3) == "You've already undone that move."
    scene.ann.send(undoing(scene.id, 5))
    expect guess_of(scene.ann, scene.id) == (20, 50, 1)
  })
}

test "an undo goes back to a day that has passed, and its move isn't in the standings"
    with scenarios {
  play(() => {
    (scene, (tess, _)) = (before_a_move(), invited("tess", :technician))
    set_clock(12, 12h)
    scene.ann.send(moving(scene.id, 10, 20))
    scene.ann.send(undoing(scene.id, 2))
    expect guess_of(scene.ann, scene.id) == (10, 100, 0)
    scene.ann.send(moving(scene.id, 10, 21))
    set_clock(22, 12h)
    tess.send(Server.counts.enter(scene.id, march(19), 1000))
    expect scene.bo.send(Server.standings.of(none, none)).rows
        .map(it => (it.name, it.points, it.moves))
      == [("ann", 50, 1), ("bo", 0, 0)]
  })
}

test "an undo gives back the points that were rounded away" with scenarios {
  (prize, halved) = each((25, 12), (1, 0))
  play(() => {
    scene = before_a_move(prize)
    scene.ann.send(moving(scene.id, 10, 20, halved))
    expect guess_of(scene.ann, scene.id) == (20, halved, 1)
    scene.ann.send(undoing(scene.id, 2))
    expect guess_of(scene.ann, scene.id) == (10, prize, 0)
  })
}

test "nobody undoes a first claim, or someone else's move" with scenarios {
  play(() => {
    (scene, cy, (_, other_id)) = (before_a_move(), joined("cy"), open_pool())
    cy.send(claiming(scene.id, 25))
    expect scene.refusal(cy, 2) == "A first claim can't be undone."
    scene.ann.send(moving(scene.id, 10, 20))
    scene.bo.send(moving(scene.id, 16, 17))
    expect scene.refusal(scene.bo, 3) == not_yours and scene.refusal(scene.admin, 3) == not_yours
    for number in [-1, 5, Int.max_value()] { expect scene.refusal(scene.ann, number) == not_yours }
    expect anonymous().send(undoing(scene.id, 3)) fails e and e.kind is :signed_out
    expect scene.ann.send(undoing(other_id, 3)) fails e and e.message == not_yours

    // Bo's later move doesn't stop her.
    scene.ann.send(undoing(scene.id, 3))
    expect guess_of(scene.ann, scene.id) == (10, 100, 0)
  })
}

test "366 moves can each be undone, and then there are none left" with scenarios {
  set_time_limit(2m)
  play(() => {
    scene = before_a_move()
    for made in 0..366 {
      scene.ann.send(moving(scene.id, 10, 20))
      scene.ann.send(undoing(scene.id, 2 + 2 * made))
    }

    expect guess_of(scene.ann, scene.id) == (10, 100, 0)
    expect scene.ann.send(moving(scene.id, 10, 20)) fails e
      and e.message == "You've made all the moves that one pool allows."
  })
}

// ## Where an undo meets the pool's other rules

test "an undo is refused while someone else holds the day that was left" with scenarios {
  play(() => {
    scene = before_a_move()
    scene.ann.send(moving(scene.id, 10, 20))
    scene.bo.send(moving(scene.id, 16, 10))
    expect scene.refusal(scene.ann, 2) == day_is_taken
    scene.bo.send(undoing(scene.id, 3))
    scene.ann.send(undoing(scene.id, 2))
    expect guess_of(scene.ann, scene.id) == (10, 100, 0)
  })
}

test "a rival can hold the day that was left until it's too late, and pay nothing" with scenarios {
  play(() => {
    scene = rivals()
    scene.ann.send(moving(scene.id, 10, 20))
    set_clock(5, 12h + 20s)
    scene.bo.send(moving(scene.id, 16, 10))
    expect scene.refusal(scene.ann, 2) == day_is_taken
    set_clock(5, 12h + 5m + 10s)
    scene.bo.send(undoing(scene.id, 3))
    expect scene.refusal(scene.ann, 2) == too_late
    expect guess_of(scene.ann, scene.id) == (20, 50, 1)
      and guess_of(scene.bo, scene.id) == (16, 100, 0)
  })
}

test "an undo is refused once the target is reached, or the pool is called off" with scenarios {
  play(() => {
    scene = before_a_move()
    scene.ann.send(moving(scene.id, 10, 20))
    scene.admin.send(Server.counts.enter(scene.id, march(5), 1000))
    expect scene.refusal(scene.ann, 2) == "The target has been reached, so nobody can undo a move."
    _ = scene.admin.send(Server.counts.correct(scene.id, march(5), Edit.of(1000, 100)))
    scene.ann.send(undoing(scene.id, 2))

    scene.ann.send(moving(scene.id, 10, 21))
    scene.admin.send(Server.pools.call_off(scene.id))
    expect scene.refusal(scene.ann, 4) == "This pool has been called off."
  })
}

test "an undo on the target's day can't change the result" with scenarios {
  (reached_on, winner, guess) =
    each((9, "ann", (10, 100, 0)), (10, "bo", (31, 50, 1)), (11, "ann", (10, 100, 0)))
  play(() => {
    scene = undone_after_midnight(9)
    set_clock(11, 12h)
    scene.admin.send(Server.counts.enter(scene.id, march(reached_on), 1000))
    expect scene.bo.send(Server.reports.pool(scene.id)).winner?.name == winner
    expect guess_of(scene.ann, scene.id) == guess
  })
}

test "a move can be undone on the season's last day, when no day is left to choose" with scenarios {
  play(() => {
    scene = undone_after_midnight(30)
    expect guess_of(scene.ann, scene.id) == (10, 100, 0)
  })
}

// ## Races and crashes

test "when two undos race a move to the day that was left, just one of the three is saved"
    with scenarios {
  play(() => {
    scene = before_a_move()
    scene.ann.send(moving(scene.id, 10, 20))
    statuses = simulate(
      only: [],
      () => tasks.all(
        () => scene.ann.post_call(undoing(scene.id, 2)).status(),
        () => scene.ann.post_call(undoing(scene.id, 2)).status(),
        () => scene.bo.post_call(moving(scene.id, 16, 10)).status(),
      ),
    )

    expect scene.bo.send(Server.reports.pool(scene.id)).players
        .map(it => (it.name, it.day.day, it.points))
      == match statuses {
        (200, 400, 400) | (400, 200, 400) => [("ann", 10, 100), ("bo", 16, 100)]
        (400, 400, 200) => [("bo", 10, 50), ("ann", 20, 50)]
        else => panic("one is accepted, and the others are refused")
      }
  })
}

test "an undo is saved once, even if the server crashes and it's sent again" with scenarios {
  play(() => {
    scene = before_a_move()
    scene.ann.send(moving(scene.id, 10, 20))
    scene.ann.send(moving(scene.id, 20, 22, points: 25))
    same_call = scene.ann.with_header("idempotency-key", "the-undo")
    _ = simulate(() => same_call.post_call(undoing(scene.id, 3)))
    same_call.send(undoing(scene.id, 3))
    crash_and_restart()
    expect guess_of(scene.ann, scene.id) == (20, 50, 1)
  })
}

// An undo restores the price that the move was agreed at, so only its key marks it as a repeat.
test "a move that arrives again after its undo isn't made again" with scenarios {
  play(() => {
    scene = before_a_move()
    same_call = scene.ann.with_header("idempotency-key", "the-move")
    same_call.send(moving(scene.id, 10, 20))
    scene.ann.send(undoing(scene.id, 2))
    same_call.send(moving(scene.id, 10, 20))
    expect guess_of(scene.ann, scene.id) == (10, 100, 0)
  })
}

// ## Through the page

const undo_button = "Undo my move"

fn Rivals.open(self, player: TestClient, show: Str = "calendar") -> BrowserTab {
  player.open_tab("/pools/{@id}?show={show}")
}

fn offer_on(tab: BrowserTab) -> List<Text> { tab.texts(css(".undo > *")) }

fn is_told(tab: BrowserTab, reason: Str) -> Bool {
  tab.texts(css("[role=alert]")).any(text => text.contains(reason))
}

const back_to_march_10 =
  "You moved to Mar 20. For five minutes, you can go back to Mar 10 and 100 points."

test "a move is undone at 4:59, after a restart and a reload, and everyone sees it"
    with scenarios, test_tabs {
  set_time_limit(2m)
  play(() => {
    scene = before_a_move()
    (tab, watching) = (scene.open(scene.ann), scene.open(scene.bo, "players"))
    set_clock(5, 12h)
    move_by_page(tab, "Mar 20")
    expect guess_of(scene.ann, scene.id) == (20, 50, 1)
    crash_and_restart()
    tab.reload()
    expect offer_on(tab) == [back_to_march_10, undo_button]
    wait(5s)
    set_clock(5, 12h + 4m + 59s)
    expect table_rows(watching)[1].contains("Mar 20") and offer_on(watching) == []
    tab.click(undo_button)
    expect tab.is_visible("You're back on Mar 10.") and tab.is_visible("Your day is Mar 10")

    for is_restarted in [false, true] {
      if is_restarted {
        crash_and_restart()
        tab.reload()
        watching.reload()
      }

      wait(3s)
      expect offer_on(tab) == []
      expect table_rows(watching) == [
        "a ann | Mar 10 | Mar 1 – Mar 13 | 0 | 100 points | In the running",
        "b bo | Mar 16 | Mar 14 – Mar 31 | 0 | 100 points | In the running",
      ]
      tab.click("History")
      expect deeds(tab)[..3] == [
        "Undid a move, and went back to Mar 10 | ann",
        "Moved from Mar 10 to Mar 20 (undone) | ann",
        "Claimed Mar 16 | bo",
      ]
    }

    scene.bo.send(moving(scene.id, 16, 20))
  })
}

test "the offer goes from an open page at five minutes, even if it's offline"
    with scenarios, test_tabs {
  play(() => {
    scene = before_a_move()
    tab = scene.open(scene.ann)
    move_by_page(tab, "Mar 20")
    wait(4m)
    if each(true, false) { tab.set_network(:offline) }
    wait(59s)
    expect tab.is_visible(undo_button)
    wait(1s)
    expect offer_on(tab) == [] and scene.refusal(scene.ann, 2) == too_late
    expect guess_of(scene.ann, scene.id) == (20, 50, 1)
  })
}

test "each move has its own five minutes, by the server's clock" with scenarios, test_tabs {
  play(() => {
    scene = before_a_move()
    tab = scene.open(scene.ann)
    move_by_page(tab, "Mar 20")
    wait(4m)
    move_by_page(tab, "Mar 22")
    wait(4m)
    expect tab.is_visible(undo_button)
    move_clock(1m)
    expect becomes_true(3s, () => offer_on(tab) == [])
  })
}

test "a page that shows an earlier move can't undo a later one, and is told why"
    with scenarios, test_tabs {
  play(() => {
    scene = before_a_move()
    tab = scene.open(scene.ann)
    move_by_page(tab, "Mar 20")
    wait(1m)
    tab.set_network(:late_request(3s))
    tab.click(undo_button)
    scene.ann.send(moving(scene.id, 20, 22, points: 25))
    wait(5s)
    tab.set_network(:ok)
    expect is_told(tab, moved_since) and guess_of(scene.ann, scene.id) == (22, 25, 2)

    wait(1m)
    expect offer_on(tab)[0]
      == "You moved to Mar 22. For five minutes, you can go back to Mar 20 and 50 points."
    tab.click(undo_button)
    expect offer_on(tab) == [] and guess_of(scene.ann, scene.id) == (20, 50, 1)
  })
}

test "an undo that arrives too late says why, though its offer has gone" with scenarios, test_tabs {
  play(() => {
    scene = before_a_move()
    tab = scene.open(scene.ann)
    move_by_page(tab, "Mar 20")
    wait(4m + 58s)
    tab.set_network(:late_request(4s))
    tab.click(undo_button)
    wait(6s)
    expect is_told(tab, too_late) and offer_on(tab) == []
  })
}

test "a claim brings no offer, and a move's confirmation mentions the five minutes"
    with scenarios, test_tabs {
  play(() => {
    scene = before_a_move()
    tab = scene.open(joined("cy"))
    tab.click("Mar 25")
    tab.click("Claim this day")
    expect tab.is_visible("Your day is Mar 25") and offer_on(tab) == []
    tab.click("Mar 26")
    expect tab.texts(css("dialog p")) == [
      "You'll play for 50 points instead of 100, and give up Mar 25. It won't count if the target is reached today. You can undo it within five minutes, if Mar 25 is still free.",
    ]
  })
}

test "an undo is made once, whatever the network does, and the player can then move"
    with scenarios, test_tabs {
  play(() => {
    scene = before_a_move()
    tab = scene.open(scene.ann)
    move_by_page(tab, "Mar 20")
    tab.set_network(each(:ok, :lost_request(1), :lost_reply(1), :repeat(5s)), only: "undo_move")
    tab.click(undo_button)
    wait(45s)
    expect guess_of(scene.ann, scene.id) == (10, 100, 0) and not is_told(tab, "undo")
    move_by_page(tab, "Mar 21")
    expect guess_of(scene.ann, scene.id) == (21, 50, 1)
    tab.click("History")
    expect deeds(tab).count(deed => deed.starts_with("Undid")) == 1
  })
}

test "the offer follows what happens in the five minutes" with scenarios, test_tabs {
  play(() => {
    scene = before_a_move()
    set_clock(5, 23h + 58m)
    scene.ann.send(moving(scene.id, 10, 20))
    tab = scene.open(scene.ann)
    scene.bo.send(moving(scene.id, 16, 10))
    wait(3s)
    expect offer_on(tab) == [day_is_taken]
    scene.bo.send(moving(scene.id, 10, 11, points: 25))
    wait(2m)
    expect offer_on(tab)
      == ["{back_to_march_10} An undo won't count if the target is reached today.", undo_button]
    if each(true, false) {
      scene.admin.send(Server.counts.enter(scene.id, march(6), 1000))
    } else {
      scene.admin.send(Server.pools.call_off(scene.id))
    }

    expect becomes_true(3s, () => offer_on(tab) == [])
  })
}
