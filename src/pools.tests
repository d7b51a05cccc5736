import test_tabs
import time { Date }
import server/scenarios { anonymous }
import ./account { joined, signed_in }
import ./main { play }
import ./people { invited }

// Scenes start on March 1, 2027, at 09:00 UTC.
pub fn march(day: Int) -> Date { Date.of(2027, 3, day) else panic("March has 31 days") }

// A pool for the whole of that March.
pub fn steelhead() -> Terms {
  Terms {
    species: "Steelhead",
    target: 1000,
    prize: 100,
    first_day: march(1),
    last_day: march(31),
    zone: "UTC",
  }
}

test "only a technician or an admin opens a pool" with scenarios {
  play(() => {
    opening = Server.pools.open(steelhead())
    expect anonymous().send(opening) fails e and e.kind is :signed_out
    expect joined("ann").send(opening) fails e and e.kind is :forbidden
    _ = invited("tess", :technician).0.send(opening)
    _ = signed_in("admin").send(opening)
  })
}

test "terms that make no sense are refused" {
  expect checked(Terms { ..steelhead(), first_day: march(9), last_day: march(8) }) fails e
    and e.message == "The season can't end before it starts."
  expect checked(Terms { ..steelhead(), zone: "Alaska" }) fails e
    and e.message == "Choose a time zone from the list."
  expect checked(Terms { ..steelhead(), species: " Steelhead " }) == steelhead()
}

test "a season lasts up to 366 days" {
  _ = checked(Terms { ..steelhead(), last_day: Date { year: 2028, month: 2, day: 29 } })
  expect checked(Terms { ..steelhead(), last_day: Date { year: 2028, month: 3, day: 1 } }) fails e
    and e.message == "A season can last a year at most."
}

test "a technician opens a pool by its form, which explains a mistake" with scenarios, test_tabs {
  play(() => {
    tab = signed_in("admin").open_tab("/")
    tab.click("Open a pool")
    expect tab.value("Target, in fish") == "1000" and tab.value("Station's time zone") == "UTC"
    tab.type("Species", "Sockeye")
    tab.type("Counting starts", "2027-06-01")
    tab.type("Counting ends", "2027-05-31")
    tab.click("Open the pool")
    expect tab.is_visible("The season can't end before it starts.")
    tab.type("Counting ends", "2027-08-31")
    tab.click("Open the pool")
    expect tab.is_visible("Sockeye 2027")
      and tab.is_visible("The day of the 1,000th fish · Jun 1 – Aug 31")
    expect not joined("ann").open_tab("/").is_visible("Open a pool")
  })
}
