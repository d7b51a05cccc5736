import test_tabs { css }
import time { Date }
import server/scenarios { anonymous, wait }
import ./main { play }
import ./reports
import ./helpers/samples { coho, march, steelhead }
import ./helpers/scenes { mid_run }
import ./helpers/server { claiming, moving, open_pool }
import ./helpers/users { invited, joined, signed_in }

test "only a technician or an admin opens a pool" with scenarios {
  play(() => {
    opening = Server.pools.open(steelhead())
    expect anonymous().send(opening) fails e and e.kind is :signed_out
    expect joined("ann").send(opening) fails e and e.kind is :forbidden
    _ = invited("tess", :technician).0.send(opening)
    _ = signed_in("admin").send(opening)
  })
}

test "terms that make no sense are refused" {
  expect checked(Terms { ..steelhead(), first_day: march(9), last_day: march(8) }) fails e
    and e.message == "The season can't end before it starts."
  expect checked(Terms { ..steelhead(), zone: "Alaska" }) fails e
    and e.message == "Choose a time zone from the list."
  expect checked(Terms { ..steelhead(), species: " Steelhead " }) == steelhead()
}

test "a season lasts up to 366 days" {
  _ = checked(Terms { ..steelhead(), last_day: Date { year: 2028, month: 2, day: 29 } })
  expect checked(Terms { ..steelhead(), last_day: Date { year: 2028, month: 3, day: 1 } }) fails e
    and e.message == "A season can last a year at most."
}

test "a technician opens a pool by its form, which explains a mistake" with scenarios, test_tabs {
  play(() => {
    tab = signed_in("admin").open_tab("/")
    tab.click("Open a pool")
    expect tab.value("Target, in fish") == "1000" and tab.value("Station's time zone") == "UTC"
    tab.type("Species", "Sockeye")
    tab.type("Counting starts", "2027-06-01")
    tab.type("Counting ends", "2027-05-31")
    tab.type("Last day to join", "2027-06-01")
    tab.click("Open the pool")
    expect tab.is_visible("The season can't end before it starts.")
    tab.type("Counting ends", "2027-08-31")
    tab.type("Station's time zone", "los ang")
    tab.click("America/Los_Angeles")
    tab.click("Open the pool")
    expect tab.is_visible("Sockeye 2027")
      and tab.is_visible("The day of the 1,000th fish · Jun 1 – Aug 31")
    expect signed_in("admin").send(Server.reports.all_pools())[0].terms.zone
      == "America/Los_Angeles"
    expect not joined("ann").open_tab("/").is_visible("Open a pool")
  })
}

test "the form for a new pool asks for a last day to join" with scenarios, test_tabs {
  play(() => {
    (tess, _) = invited("tess", :technician)
    tab = tess.open_tab("/pools/new")
    expect tab.has_text(
      css("form"),
      "Once someone has claimed, it can't change after it has passed.",
    )
    tab.type("Species", "Coho")
    tab.type("Counting starts", "2027-03-01")
    tab.type("Counting ends", "2027-03-31")
    tab.type("Prize, in points", "100")
    tab.click("Open the pool")
    expect tab.is_focused("Last day to join") and tess.send(Server.reports.all_pools()) == []

    tab.type("Last day to join", "2027-03-02")
    tab.click("Open the pool")
    expect tess.send(Server.reports.all_pools()).map(pool => pool.terms) == [coho()]
  })
}

test "once someone has claimed a day, the stakes are fixed and the season can only grow"
    with scenarios {
  play(() => {
    (scene, (_, unplayed)) = (mid_run(), open_pool())
    richer = Edit.of(steelhead(), Terms { ..steelhead(), prize: 500, last_day: march(9) })
    shorter = Edit.of(steelhead(), Terms { ..steelhead(), last_day: march(9) })
    expect scene.ann.send(Server.pools.update(unplayed, richer)) fails e and e.kind is :forbidden
    expect scene.admin.send(Server.pools.update(unplayed, richer)).prize == 500
    expect scene.admin.send(Server.pools.update(scene.id, richer)) fails e
      and e.message.contains("are fixed")
    expect scene.admin.send(Server.pools.update(scene.id, shorter)) fails e
      and e.message.contains("can only get longer")
  })
}

test "a technician can't reopen a pool that's closed to newcomers, or close one in the past"
    with scenarios {
  (was, wanted): (Date?, Date?) =
    each((march(4), none), (march(4), march(5)), (march(4), march(3)), (none, march(4)))
  play(() => {
    terms = Terms { ..steelhead(), last_day_to_join: was }
    ((_, id), (tess, _)) = (open_pool(terms), invited("tess", :technician))
    joined("ann").send(claiming(id, 10))
    wait(96h)

    change = Edit.of(terms, Terms { ..terms, last_day_to_join: wanted })
    expect tess.send(Server.pools.update(id, change)) fails e and e.kind is :invalid
    expect tess.post_call(claiming(id, 6)).status() == if was is none { 200 } else { 400 }
  })
}

test "the last day to join can move until it has passed, and the form says why it then can't"
    with scenarios, test_tabs {
  play(() => {
    scene = mid_run()
    tab = scene.admin.open_tab("{scene.address()}/edit")
    tab.type("Last day to join", "2027-03-04")
    tab.click("Save")
    expect tab.is_visible("Someone has claimed a day, so choose today or later.")
    tab.type("Last day to join", "2027-03-05")
    tab.click("Save")
    expect tab.is_visible("Claim one by Mar 5 to play for 100 points.")

    wait(24h, jumps: 4)
    tab.click("Edit pool")
    tab.type("Last day to join", "2027-03-06")
    tab.click("Save")
    expect tab.is_visible("The last day to join has passed, so it can't change.")

    // The other terms can still be edited.
    tab.type("Last day to join", "2027-03-05")
    tab.type("Counting ends", "2027-04-10")
    tab.click("Save")
    expect tab.is_visible("The day of the 1,000th fish · Mar 1 – Apr 10")
  })
}

test "a technician lengthens a season, but can't call the pool off" with scenarios, test_tabs {
  play(() => {
    (scene, (tess, _)) = (mid_run(), invited("tess", :technician))
    tab = tess.open_tab(scene.address())
    tab.click("Edit pool")
    expect tab.is_disabled("Prize, in points") and not tab.is_visible("Call off this pool")

    // A saved pool that has no last day to join needn't be given one.
    expect tab.value("Last day to join") == ""
    tab.type("Counting ends", "2027-04-10")
    tab.click("Save")
    expect tab.is_enabled("Apr 10") and tab.is_disabled("Apr 11")
    expect tess.send(Server.pools.call_off(scene.id)) fails e
      and e.message == "Only an admin can call off a pool."
  })
}

test "an admin calls off a pool, which stops its moves and counts" with scenarios, test_tabs {
  play(() => {
    scene = mid_run()
    tab = scene.admin.open_tab("{scene.address()}/edit")
    tab.click("Call off this pool")
    tab.click("Call it off")
    expect tab.is_visible("This pool was called off") and not tab.is_visible("Enter a count")
    expect scene.ann.send(moving(scene.id, 6, 8)) fails e
      and e.message == "This pool has been called off."
    expect scene.count(5, 400) fails e and e.message == "This pool has been called off."
  })
}

test "a pool that has been won can't be called off" with scenarios {
  play(() => {
    scene = mid_run()
    scene.count(5, 400)
    expect scene.admin.send(Server.pools.call_off(scene.id)) fails e
      and e.message == "The target has been reached, so the result stands."
  })
}
