import server/scenarios { wait }
import ../share/terms { Terms }
import ./account { joined, signed_in }
import ./main { play }
import ./pools
import ./pools { march, steelhead }

test "a count is for a day of the season that has begun at the station" with scenarios {
  play(() => {
    admin = signed_in("admin")

    // It's 23:00 on February 28 in Honolulu.
    id = admin.send(Server.pools.open(Terms { ..steelhead(), zone: "Pacific/Honolulu" }))
    expect admin.send(Server.counts.enter(id, march(1), 5)) fails e
      and e.message == "That day hasn't begun at the station."
    expect admin.send(Server.counts.enter(id, Date { year: 2027, month: 2, day: 28 }, 5)) fails e
      and e.message == "That day is outside the season."
    wait(1h)
    admin.send(Server.counts.enter(id, march(1), 5))
  })
}

test "nobody overwrites a count that they haven't seen" with scenarios {
  play(() => {
    admin = signed_in("admin")
    id = admin.send(Server.pools.open(steelhead()))
    admin.send(Server.counts.enter(id, march(1), 5))
    expect admin.send(Server.counts.correct(id, march(1), Edit.of(5, 50))) == 50
    expect admin.send(Server.counts.correct(id, march(1), Edit.of(5, 6))) fails e
      and e.code == "changed_elsewhere"
    expect admin.send(Server.counts.enter(id, march(1), 7)) fails e
      and e.message.starts_with("That day already has a count of 50.")
  })
}

test "a player can't enter or correct a count" with scenarios {
  play(() => {
    (admin, ann) = (signed_in("admin"), joined("ann"))
    id = admin.send(Server.pools.open(steelhead()))
    expect ann.send(Server.counts.enter(id, march(1), 5)) fails e and e.kind is :forbidden
    admin.send(Server.counts.enter(id, march(1), 5))
    expect ann.send(Server.counts.correct(id, march(1), Edit.of(5, 6))) fails e
      and e.kind is :forbidden
  })
}
