import calls { Edit }
import tasks
import test_tabs { css }
import server/scenarios { TestClient, anonymous, becomes_true, move_clock, wait }
import ../share/terms { Terms }
import ./counts
import ./history
import ./main { play }
import ./reports
import ./helpers/pages { banner, table_rows }
import ./helpers/samples { coho, march, steelhead }
import ./helpers/scenes { mid_run, rivals }
import ./helpers/server { claiming, crash_and_restart, moving, open_pool, set_clock }
import ./helpers/users { invited, joined }

test "a player can only take a free day of the season that's still to come" with scenarios {
  play(() => {
    ((_, id), ann, bo) =
      (open_pool(Terms { ..steelhead(), last_day: march(20) }), joined("ann"), joined("bo"))
    expect anonymous().send(claiming(id, 2)) fails e and e.kind is :signed_out
    expect ann.send(claiming("other", 2)) fails e and e.kind is :not_found
    expect ann.send(claiming(id, 1)) fails e and e.message.contains("already begun")
    expect ann.send(claiming(id, 21)) fails e and e.message == "That day is outside the season."
    ann.send(claiming(id, 2))
    expect bo.send(claiming(id, 2)) fails e and e.message.starts_with("ann already has that day.")
    expect ann.send(moving(id, 2, 2)) fails e and e.message.starts_with("ann already has that day.")
    ann.send(moving(id, 2, 20))
    bo.send(claiming(id, 2))
  })
}

test "a day stops being free at the station's midnight" with scenarios {
  play(() => {
    // It's 22:00 in Auckland.
    ((_, id), ann) = (open_pool(Terms { ..steelhead(), zone: "Pacific/Auckland" }), joined("ann"))
    ann.send(claiming(id, 2))
    ann.send(moving(id, 2, 3))
    wait(2h)
    expect joined("bo").send(claiming(id, 2)) fails e and e.message.contains("already begun")
  })
}

test "a screen that's out of date can't spend a player's points" with scenarios {
  play(() => {
    ((_, id), ann) = (open_pool(), joined("ann"))
    ann.send(claiming(id, 10))
    expect ann.send(claiming(id, 11)) fails e and e.message.contains("changed since you looked")
    ann.send(moving(id, 10, 11))
    ann.send(moving(id, 11, 10, points: 25))
    expect ann.send(moving(id, 10, 11)) fails e and e.message.contains("changed since you looked")
    ann.send(moving(id, 10, 11, points: 12))
  })
}

test "nobody claims or moves once the target is reached" with scenarios {
  play(() => {
    ((admin, id), ann, bo) = (open_pool(), joined("ann"), joined("bo"))
    admin.send(Server.counts.enter(id, march(1), 999))
    ann.send(claiming(id, 10))
    wait(24h)
    admin.send(Server.counts.enter(id, march(2), 1))
    expect ann.send(moving(id, 10, 3)) fails e and e.message.contains("target has been reached")
    expect bo.send(claiming(id, 3)) fails e and e.message.contains("target has been reached")
  })
}

test "after the last day to join, only those who have a day can choose one" with scenarios {
  play(() => {
    (_, id) = open_pool(Terms { ..steelhead(), last_day_to_join: march(1) })
    ann = joined("ann")
    ann.send(claiming(id, 10))
    wait(24h)
    expect joined("bo").send(claiming(id, 11)) fails e
      and e.message == "The last day to join this pool has passed."
    ann.send(moving(id, 10, 11))
  })
}

test "a player has a move for each day of the longest season, and no more" with scenarios {
  set_time_limit(2m)
  play(() => {
    ((_, id), (_, other_id), ann, bo) = (open_pool(), open_pool(), joined("ann"), joined("bo"))
    ann.send(claiming(id, 10))
    var points = 100
    for made in 0..366 {
      points /= 2
      ann.send(moving(id, 10 + made % 2, 11 - made % 2, points))
    }

    expect ann.send(moving(id, 10, 11, points: 0)) fails e
      and e.message == "You've made all the moves that one pool allows."
    shown = ann.send(Server.reports.pool(id))
    expect shown.me?.day == march(10) and shown.me?.moves == 366 and shown.refusal is not none

    // That uses up nobody else's moves, and none of hers in another pool.
    bo.send(claiming(id, 20))
    bo.send(moving(id, 20, 21))
    ann.send(claiming(other_id, 10))
    ann.send(moving(other_id, 10, 11))
  })
}

test "when four people move to one day at once, one gets it and the rest pay nothing"
    with scenarios {
  play(() => {
    simulate(only: [], () => {
      (_, id) = open_pool()
      players = ["ann", "bo", "cy", "di"].map(name => joined(name))
      for i, player in players { player.send(claiming(id, 10 + i)) }
      replies = tasks.map_index(players.size, i => players[i].post_call(moving(id, 10 + i, 5)))
      expect replies.count(reply => reply.status() == 200) == 1

      // This only works for someone who still has their first day and all their points.
      for i, reply in replies {
        if reply.status() != 200 { players[i].send(moving(id, 10 + i, 20 + i)) }
      }
    })
  })
}

test "two moves to one day race the count that decides the pool" with scenarios {
  play(() => {
    ((admin, id), ann) = (open_pool(), joined("ann"))
    admin.send(claiming(id, 10))
    ann.send(claiming(id, 11))
    move_clock(24h)
    (admin_status, ann_status, _) = simulate(
      only: [],
      () => tasks.all(
        () => admin.post_call(moving(id, 10, 3)).status(),
        () => ann.post_call(moving(id, 11, 3)).status(),
        () => admin.send(Server.counts.enter(id, march(2), 1000)),
      ),
    )

    // A move that beats the count is set aside, so the order makes no difference to the result.
    decided = ann.send(Server.reports.pool(id))
    expect decided.winner?.name == "Admin" and decided.winner?.points == 100
    expect decided.picks_set_aside == [admin_status, ann_status].count(it => it == 200)

    // If the pool reopens, whoever was refused still has their day and their points.
    _ = admin.send(Server.counts.correct(id, march(2), Edit.of(1000, 999)))
    shown = ann.send(Server.reports.pool(id))
    expect shown.players.map(it => (it.name, it.day.day, it.points))
      == match (admin_status, ann_status) {
        (200, 400) => [("Admin", 3, 50), ("ann", 11, 100)]
        (400, 200) => [("ann", 3, 50), ("Admin", 10, 100)]
        (400, 400) => [("Admin", 10, 100), ("ann", 11, 100)]
        else => panic("at most one move is accepted, and any other is refused")
      }
  })
}

test "a move is charged once, even if the server crashes and it's sent again" with scenarios {
  play(() => {
    ((_, id), ann) = (open_pool(), joined("ann"))
    ann.send(claiming(id, 10))
    same_call = ann.with_header("idempotency-key", "first-move")
    _ = simulate(() => same_call.post_call(moving(id, 10, 11)))
    same_call.send(moving(id, 10, 11))
    crash_and_restart()
    ann.send(moving(id, 11, 12, points: 25))
  })
}

// ## The target's own day

data CloseCall { id: Text, ann: TestClient, tess: TestClient }

// Ann has March 12, and Tess has March 25. March 8 has 950 fish. Tess moves to March 10 at this
// time on March 9 in UTC, and an hour later she enters 80 fish for March 9.
fn close_call(zone: Str = "UTC", moves_at: Duration = 12h) -> CloseCall {
  ((_, id), ann) = (open_pool(Terms { ..coho(), zone }), joined("ann"))
  (tess, _) = invited("tess", :technician)
  ann.send(claiming(id, 12))
  tess.send(claiming(id, 25))
  set_clock(9, moves_at)
  tess.send(Server.counts.enter(id, march(8), 950))
  tess.send(moving(id, 25, 10))
  move_clock(1h)
  tess.send(Server.counts.enter(id, march(9), 80))
  CloseCall { id, ann, tess }
}

fn CloseCall.winner(self) -> (Text, Int)? {
  @ann.send(Server.reports.pool(@id)).winner.map(it => (it.name, it.points))
}

test "someone who sees the deciding fish pass can't win by moving before it's counted"
    with scenarios {
  play(() => {
    scene = close_call()
    expect scene.winner() == ("ann", 100)
    tess = scene.tess.send(Server.reports.pool(scene.id)).me
    expect tess?.day == march(25) and tess?.moves == 0
    events = scene.ann.send(Server.history.of_pool(scene.id))
    expect events.filter(it => it.is_set_aside).map(it => it.deed) == [:moved(march(25), march(10))]
  })
}

test "a move on the target's day counts again if a correction puts that day later" with scenarios {
  play(() => {
    scene = close_call()
    _ = scene.tess.send(Server.counts.correct(scene.id, march(9), Edit.of(80, 40)))
    shown = scene.tess.send(Server.reports.pool(scene.id))
    expect shown.phase is :open and shown.me?.day == march(10) and shown.me?.points == 50

    move_clock(24h)
    scene.tess.send(Server.counts.enter(scene.id, march(10), 10))
    expect scene.winner() == ("tess", 50)
    expect scene.ann.send(Server.reports.pool(scene.id)).picks_set_aside == 0
  })
}

test "the target's day begins at the station's midnight" with scenarios {
  // These are 23:59 on March 8 in Anchorage, and a minute later.
  (moves_at, winner) = each((8h + 59m, ("tess", 50)), (9h, ("ann", 100)))
  play(() => {
    expect close_call("America/Anchorage", moves_at).winner() == winner
  })
}

test "an honest claim on the target's day is set aside, and nobody is said to have been late"
    with scenarios, test_tabs {
  play(() => {
    (admin, id) = open_pool(coho())
    tab = joined("ann").open_tab("/pools/{id}")
    tab.click("Mar 12")
    expect tab.has_text(css("dialog"), "It won't count if the target is reached today.")
    tab.click("Claim this day")
    expect tab.is_visible("Your day is Mar 12")

    admin.send(Server.counts.enter(id, march(1), 1000))
    expect becomes_true(5s, () => tab.is_visible("Nobody wins"))
    expect tab.texts(css(".news p, .alert")) == [
      "The 1,000th fish passed on Mar 1. No claim was made before that day.",
      "1 claim or move was set aside. The target was reached on Mar 1, so the guesses count as they stood at the end of the day before.",
    ]
    tab.click("History")
    expect table_rows(tab)[1]
      .starts_with("Claimed Mar 12 (set aside, since it wasn't made before the target's day) | ann")
  })
}

// ## Through the page

test "a player claims a day, and is told the cost of each move" with scenarios, test_tabs {
  play(() => {
    _ = open_pool()
    tab = joined("ann").open_tab("/")
    tab.click("Steelhead 2027")
    expect tab.is_visible("Claim one to play for 100 points.")
    tab.click("Choose a day")
    expect tab.is_focused(css("#calendar"))
    tab.click("Mar 10")
    tab.click("Claim this day")
    expect tab.is_visible("Your day is Mar 10")

    tab.click("Mar 12")
    tab.click("Cancel")
    tab.click("Mar 14")
    expect tab.has_text(
      css("dialog"),
      "You'll play for 50 points instead of 100, and give up Mar 10.",
    )
    expect tab.has_text(css("dialog"), "It won't count if the target is reached today.")
    tab.click("Move my guess")
    expect tab.is_visible("Your day is Mar 14") and tab.is_enabled("Mar 10")
    expect tab.has_text(css("main"), "Moving halves your 50 points to 25.")
  })
}

test "the calendar shows each day's owner, and offers only free days to come"
    with scenarios, test_tabs {
  play(() => {
    scene = mid_run()
    tab = scene.bo.open_tab(scene.address())
    expect tab.texts(css(".taken > *")) == ["2", "cy", "6", "ann", "12", "You"]
    free_days = List.filled_by(25, i => 7 + i).filter(day => day != 12).map(day => "{day}")
    expect tab.texts(css(".day:not([disabled]) span")) == free_days

    // March 1 is a Monday.
    expect tab.texts(css(".weekday"))[tab.count(css(".blank"))] == "Mon"
    scene.count(5, 400)
    expect becomes_true(5s, () => tab.count(css(".day:not([disabled])")) == 0)
  })
}

test "someone who's too late to join can watch, but is offered no day" with scenarios, test_tabs {
  play(() => {
    scene = rivals()
    tab = joined("cy").open_tab("/pools/{scene.id}")
    expect banner(tab) == ["You're watching this one", "The last day to join this pool has passed."]
    expect tab.count(css(".day")) == 31 and tab.count(css(".day:not([disabled])")) == 0
    expect not tab.is_visible("Choose a day")
  })
}

test "a move that's overtaken is refused in plain words, and costs nothing"
    with scenarios, test_tabs {
  is_rival = each(true, false)
  play(() => {
    scene = mid_run()
    tab = scene.ann.open_tab(scene.address())
    tab.click("Mar 8")
    tab.set_network(:late_request(3s))
    tab.click("Move my guess")
    if is_rival { scene.cy.send(moving(scene.id, 2, 8)) } else { scene.count(5, 400) }

    reason = if is_rival { "cy already has that day." } else { "The target has been reached" }
    wait(5s)
    expect tab.texts(css("[role=alert]")).any(text => text.contains(reason))
    me = scene.ann.send(Server.reports.pool(scene.id)).me
    expect me?.day == march(6) and me?.points == 100
  })
}

test "a move is made once, whatever the network does" with scenarios, test_tabs {
  play(() => {
    scene = mid_run()
    tab = scene.ann.open_tab(scene.address())
    tab.click("Mar 8")
    tab.set_network(each(:lost_request(1), :lost_reply(1), :repeat(5s)), only: "take_day")
    tab.click("Move my guess")
    wait(45s)
    expect banner(tab) == [
      "Your day is Mar 8",
      "As the guesses stand, you win 50 points if the target is reached on Mar 6 – Mar 10.",
    ]
  })
}
