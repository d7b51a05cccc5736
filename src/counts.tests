import test_tabs { css }
import server/scenarios { wait }
import ../share/terms { Terms }
import ./main { play }
import ./pools
import ./helpers/pages { table_rows }
import ./helpers/samples { march, steelhead }
import ./helpers/scenes { mid_run, rivals }
import ./helpers/users { joined, signed_in }

test "a count is for a day of the season that has begun at the station" with scenarios {
  play(() => {
    admin = signed_in("admin")

    // It's 23:00 on February 28 in Honolulu.
    id = admin.send(Server.pools.open(Terms { ..steelhead(), zone: "Pacific/Honolulu" }))
    expect admin.send(Server.counts.enter(id, march(1), 5)) fails e
      and e.message == "That day hasn't begun at the station."
    expect admin.send(Server.counts.enter(id, Date { year: 2027, month: 2, day: 28 }, 5)) fails e
      and e.message == "That day is outside the season."
    wait(1h)
    admin.send(Server.counts.enter(id, march(1), 5))
  })
}

test "nobody overwrites a count that they haven't seen" with scenarios {
  play(() => {
    admin = signed_in("admin")
    id = admin.send(Server.pools.open(steelhead()))
    admin.send(Server.counts.enter(id, march(1), 5))
    expect admin.send(Server.counts.correct(id, march(1), Edit.of(5, 50))) == 50
    expect admin.send(Server.counts.correct(id, march(1), Edit.of(5, 6))) fails e
      and e.code == "changed_elsewhere"
    expect admin.send(Server.counts.enter(id, march(1), 7)) fails e
      and e.message.starts_with("That day already has a count of 50.")
  })
}

test "a player can't enter or correct a count" with scenarios {
  play(() => {
    (admin, ann) = (signed_in("admin"), joined("ann"))
    id = admin.send(Server.pools.open(steelhead()))
    expect ann.send(Server.counts.enter(id, march(1), 5)) fails e and e.kind is :forbidden
    admin.send(Server.counts.enter(id, march(1), 5))
    expect ann.send(Server.counts.correct(id, march(1), Edit.of(5, 6))) fails e
      and e.kind is :forbidden
  })
}

// ## Through the page

test "a player sees each day's count and total, with no buttons" with scenarios, test_tabs {
  play(() => {
    scene = mid_run()
    tab = scene.ann.open_tab(scene.address())
    tab.click("Daily counts")
    expect table_rows(tab) == [
      "Fri, Mar 5 | No count | ",
      "Thu, Mar 4 | 300 | 600",
      "Wed, Mar 3 | No count | ",
      "Tue, Mar 2 | 200 | 300",
      "Mon, Mar 1 | 100 | 100",
    ]
    expect not tab.is_visible("Enter a count")
  })
}

test "a new count starts on the day after the latest, or else on the latest day that was missed"
    with scenarios, test_tabs {
  play(() => {
    scene = rivals()
    scene.admin.send(Server.counts.enter(scene.id, march(1), 10))
    tab = scene.admin.open_tab("/pools/{scene.id}")
    for (counted, offered) in [(3, 4), (5, 4), (4, 2)] {
      scene.admin.send(Server.counts.enter(scene.id, march(counted), 10))
      wait(3s)
      tab.click("Enter a count")
      expect tab.value(css("input[type=date]")) == "{march(offered)}"
      tab.click("Cancel")
    }

    scene.admin.send(Server.counts.enter(scene.id, march(2), 10))
    wait(3s)
    expect tab.is_visible("Edit pool") and not tab.is_visible("Enter a count")
  })
}

test "a technician is warned before a count decides the pool or changes its result"
    with scenarios, test_tabs {
  play(() => {
    scene = mid_run()
    tab = scene.admin.open_tab("{scene.address()}?show=counts")
    tab.click("Enter a count")
    expect tab.value(css("input[type=date]")) == "2027-03-05"
    tab.type("Fish that day", "399")
    expect tab.texts(css("dialog [role=status] p")) == ["That makes 999 in all."]
    tab.type("Fish that day", "400")
    expect tab.is_visible("This reaches the target on Mar 5, and decides the pool.")
    tab.click("Save the count")
    expect tab.is_visible("ann wins 100 points")

    tab.click("Enter Mar 3")
    tab.type("Fish that day", "450")
    expect tab.is_visible("This moves the target's day to Mar 4, which may change the winner.")
    tab.click("Cancel")

    tab.click("Correct Mar 4")
    tab.type("Fish that day", "30")
    expect tab.texts(css("dialog [role=status] p")) == [
      "That makes 730 in all.",
      "This takes the total back under the target, and undoes the result.",
    ]
    tab.click("Save the count")
    expect table_rows(tab)[0] == "Fri, Mar 5 | 400 | 730 | Correct" and tab.is_visible("Open")
  })
}

test "a count that's negative, or that a colleague has just entered, is explained"
    with scenarios, test_tabs {
  play(() => {
    scene = mid_run()
    tab = scene.admin.open_tab(scene.address())
    tab.click("Enter a count")
    tab.type("Fish that day", "-3")
    tab.click("Save the count")
    expect tab.is_visible("Enter a count from 0 to 10,000,000 fish.")

    tab.type("Fish that day", "31")
    scene.count(5, 30)
    wait(2s)
    tab.click("Save the count")
    expect tab.has_text(css("dialog"), "That day already has a count of 30.")
  })
}
