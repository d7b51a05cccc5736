// Importing a sheet through the page. Its field needs a real browser, so these are given more time.
import test_tabs { BrowserTab, css }
import server/scenarios { becomes_true, wait }
import ../share/terms { Terms }
import ./counts
import ./main { play }
import ./pools
import ./standings
import ./helpers/pages { deeds, preview_by_page }
import ./helpers/samples { march, steelhead }
import ./helpers/server { crash_and_restart, moving, undoing }
import ./helpers/sheets { daily_ones, march_sheet, march_sheet_with_tabs, six_mistakes }
import ./helpers/weir { Weir, march_sheet_counts, weir }

// Opens Tess's page, and previews a sheet there.
fn previewing(scene: Weir, text: Str) -> BrowserTab {
  tab = scene.tess.open_tab("/")
  tab.click("Import counts")
  preview_by_page(tab, text)
  tab
}

// The lines of one pool's card.
fn card(tab: BrowserTab, number: Int) -> List<Text> {
  tab.texts(css("article:nth-of-type({number}) h3, article:nth-of-type({number}) p"))
}

// The cells of the first pool's table.
fn differences(tab: BrowserTab) -> List<Text> { tab.texts(css("article:first-of-type tbody td")) }

fn offers_save(tab: BrowserTab) -> Bool { tab.count(css("button.primary")) > 0 }

const still_open = "Open, with no winner."
const ann_wins = "Target reached on Mar 5. ann wins 100 points. 0 claims or moves are set aside."
const nothing_to_save = "Nothing would change, so there's nothing to save."
const replace = "Replace counts that differ"

test "a technician previews a sheet and saves it, and a player then sees the result"
    with scenarios, test_tabs {
  set_time_limit(2m)
  play(() => {
    scene = weir()
    watching = scene.ann.open_tab("/pools/{scene.coho}?show=history")
    tab = previewing(scene, march_sheet)
    expect tab.texts(css(".left-out p"))
      == ["Ignored columns: Notes", "1 figure that no pool takes is skipped."]
    four_new = "4 days are new, and 0 are the same. The total will be 1,000."
    expect card(tab, 1)
      == ["Coho 2027", "Target: 1,000 fish", four_new, "Before: {still_open}", "After: {ann_wins}"]
    expect card(tab, 2) == [
      "Coho 2027",
      "Target: 2,000 fish",
      four_new,
      "Before: {still_open}",
      "After: {still_open}",
    ]
    expect card(tab, 3) == [
      "Pink 2027",
      "Target: 1,000 fish",
      "3 days are new, and 0 are the same. The total will be 1,240.",
      "Before: {still_open}",
      "After: Target reached on Mar 5. Nobody wins. 0 claims or moves are set aside.",
    ]

    wait(3s)
    expect deeds(watching) == ["Claimed Mar 6 | bo", "Claimed Mar 4 | ann"]
    tab.click("Save 11 counts")
    expect tab.address() == "/" and tab.is_visible("Saved 11 counts.")
    expect becomes_true(3s, () => watching.is_visible("You win 100 points"))

    for _ in 0..2 {
      expect watching.is_visible("You win 100 points")
      expect watching.is_visible(
        "1 earlier day has no count. A late count could change this result."
      )
      expect deeds(watching)[..5] == [
        "Counted 100 fish for Mar 5, from a sheet | tess",
        "Counted 300 fish for Mar 3, from a sheet | tess",
        "Counted 300 fish for Mar 2, from a sheet | tess",
        "Counted 300 fish for Mar 1, from a sheet | tess",
        "Claimed Mar 6 | bo",
      ]
      expect scene.counts() == march_sheet_counts
      crash_and_restart()
      watching.reload()
    }
  })
}

test "the same sheet has nothing more to save, as a file or with tabs" with scenarios, test_tabs {
  set_time_limit(2m)
  is_file = each(true, false)
  play(() => {
    scene = weir()
    scene.save(march_sheet)
    tab = scene.tess.open_tab("/pools/import")
    if is_file {
      tab.add_file("s.csv", "text/csv", "\u{feff}" + march_sheet.replace("\n", "\r\n"))
      tab.type(css("input[type=file]"), "s.csv")
      expect becomes_true(1s, () => tab.value("Sheet") == march_sheet)
    } else {
      preview_by_page(tab, march_sheet_with_tabs)
    }

    expect becomes_true(1s, () => tab.is_visible(nothing_to_save)) and not offers_save(tab)
    expect [1, 2, 3].map(number => card(tab, number)[2]) == [
      "0 days are new, and 4 are the same. The total will be 1,000.",
      "0 days are new, and 4 are the same. The total will be 1,000.",
      "0 days are new, and 3 are the same. The total will be 1,240.",
    ]
  })
}

const later_sheet = "Date,Coho\n2027-03-05,50\n2027-03-06,50"

test "a count that differs stays, unless the box is ticked" with scenarios, test_tabs {
  set_time_limit(2m)
  play(() => {
    scene = weir()
    scene.save(march_sheet)
    tab = previewing(scene, later_sheet)
    expect not tab.is_checked(replace) and tab.is_visible("No figures are skipped.")
    expect differences(tab) == ["Mar 5, 2027", "100", "50", "Stays as it is"]
    expect card(tab, 1)[2..] == [
      "1 day is new, and 0 are the same. The total will be 1,050.",
      "Before: {ann_wins}",
      "After: {ann_wins}",
    ]
    tab.click("Save 2 counts")
    expect scene.counts()[1][3..] == [(5, 100), (6, 50)]
    expect scene.ann.open_tab("/pools/{scene.coho}").is_visible("You win 100 points")

    tab.click("Import counts")
    preview_by_page(tab, later_sheet)
    expect tab.is_visible(nothing_to_save) and not offers_save(tab)
  })
}

test "every day that differs can be read, though there are more than fit on a page"
    with scenarios, test_tabs {
  set_time_limit(2m)
  play(() => {
    scene = weir()
    first_day = Date { year: 2027, month: 1, day: 1 }
    _ = scene.admin.send(Server.pools.open(Terms { ..steelhead(), first_day }))
    ones = daily_ones("Steelhead", first_day, 26)
    scene.save(ones)
    tab = previewing(scene, ones.replace(",1", ",2"))
    expect differences(tab).size == 25 * 4
    tab.click("Next page")
    expect differences(tab) == ["Jan 26, 2027", "1", "2", "Stays as it is"]
  })
}

test "a count that's replaced is a correction, and can change the winner"
    with scenarios, test_tabs {
  set_time_limit(2m)
  play(() => {
    scene = weir()
    scene.save(march_sheet)
    wait(1m)
    tab = previewing(scene, later_sheet)
    tab.click(replace)
    expect differences(tab) == ["Mar 5, 2027", "100", "50", "Will be replaced"]
    expect card(tab, 1)[2..] == [
      "1 day is new, and 0 are the same. The total will be 1,000.",
      "Before: {ann_wins}",
      "After: Target reached on Mar 6. bo wins 100 points. 0 claims or moves are set aside.",
    ]
    tab.click("Save 4 counts")
    expect scene.ann.send(Server.standings.of(none, none)).rows.map(it => (it.name, it.points))
      == [("bo", 100), ("ann", 0)]
    expect deeds(scene.ann.open_tab("/pools/{scene.coho}?show=history"))[..2] == [
      "Counted 50 fish for Mar 6, from a sheet | tess",
      "Corrected Mar 5 from 100 to 50 fish, from a sheet | tess",
    ]

    tab.click("Import counts")
    expect not tab.is_checked(replace) and tab.value("Sheet") == ""
  })
}

test "the box starts unticked, even when a sheet was left unsaved" with scenarios, test_tabs {
  set_time_limit(2m)
  is_reloaded = each(true, false)
  play(() => {
    tab = previewing(weir(), march_sheet)
    tab.click(replace)
    if is_reloaded {
      tab.reload()
    } else {
      tab.click("Pools")
      tab.click("Import counts")
    }

    expect not tab.is_checked(replace)
  })
}

test "mistakes are listed, and the text is kept for mending" with scenarios, test_tabs {
  set_time_limit(2m)
  play(() => {
    scene = weir()
    tab = previewing(scene, six_mistakes)
    expect tab.texts(css(".mistakes li")) == [
      "Line 3, Date: This isn't a date that's written like 2027-03-05.",
      "Line 4, Coho: This isn't a whole number from 0 to 10,000,000.",
      "Line 4, Pink: This isn't a whole number from 0 to 10,000,000.",
      "Line 5, Date: 2027-03-01 is also on line 2.",
      "Line 6, Coho: 2027-03-10 hasn't begun at the station for Coho 2027.",
      "Line 7: This line has 4 cells, and the header has 3.",
    ]
    expect tab.value("Sheet") == six_mistakes and not offers_save(tab) and scene.entries() == 0

    tab.type("Sheet", "Date,Coho\n" + "x,y\n".repeat(11))
    expect tab.count(css(".mistakes li")) == 6
    tab.click("Preview")
    expect tab.count(css(".mistakes li")) == 20
    expect tab.is_visible(
      "Nothing can be saved from this sheet, since it has 22 mistakes. These are the first 20."
    )
  })
}

test "a sheet that's too long is refused, as text or as a file" with scenarios, test_tabs {
  set_time_limit(2m)
  play(() => {
    tab = previewing(weir(), daily_ones("Coho", Date { year: 2020, month: 1, day: 1 }, 2000))
    expect tab.texts(css(".mistakes li")) == ["Line 2001: A sheet can have up to 2,000 lines."]
    preview_by_page(tab, "Date,".pad_end(200_001, 'x'))
    expect tab.texts(css("main .alert")) == ["A sheet can have up to 200,000 characters."]

    preview_by_page(tab, march_sheet)
    tab.add_file("big.csv", "text/csv", "x".repeat(1_000_000))
    tab.type(css("input[type=file]"), "big.csv")
    expect tab.texts(css("main .alert")) == ["A sheet can have up to 200,000 characters."]
    expect tab.value("Sheet") == march_sheet and not offers_save(tab)
  })
}

test "a preview isn't offered for saving once its text or its box has changed"
    with scenarios, test_tabs {
  set_time_limit(2m)
  play(() => {
    tab = previewing(weir(), march_sheet)
    tab.type("Sheet", later_sheet)
    expect not offers_save(tab)
    tab.click("Preview")
    tab.set_network(:late_reply(1s), only: "review")
    tab.click(replace)
    expect not offers_save(tab)
    expect becomes_true(5s, () => offers_save(tab))
  })
}

test "a save that's overtaken saves nothing, and shows the new preview" with scenarios, test_tabs {
  set_time_limit(2m)
  cause = each(0..3)
  play(() => {
    scene = weir()
    tab = previewing(scene, march_sheet)
    tab.set_network(:late_request(1s), only: "save")
    tab.click("Save 11 counts")
    match cause {
      0 => scene.admin.send(Server.counts.enter(scene.pink, march(2), 5))
      1 => scene.admin.send(Server.pools.call_off(scene.big_coho))
      else => scene.bo.send(moving(scene.coho, 6, 20))
    }

    wait(5s)
    expect tab.texts(css("[role=alert]")).filter(it => not it.is_blank())
      == ["Nothing was saved, since the preview has changed. Check it again."]
    expect scene.entries() == if cause == 0 { 1 } else { 0 }
    match cause {
      0 => expect card(tab, 3)[2].ends_with("The total will be 1,245.")
      1 => expect tab.texts(css("article h3")) == ["Coho 2027", "Pink 2027"]
      else => expect card(tab, 1)[4].ends_with("ann wins 100 points. 1 claim or move is set aside.")
    }

    tab.click(css("button.primary"))
    expect tab.address() == "/" and scene.counts()[0] == march_sheet_counts[0]
  })
}

test "a sheet is saved once, though its request or its reply is lost" with scenarios, test_tabs {
  set_time_limit(2m)
  play(() => {
    scene = weir()
    tab = previewing(scene, march_sheet)
    tab.set_network(each(:lost_request(1), :lost_reply(1), :repeat(5s)), only: "save")
    tab.click("Save 11 counts")
    wait(45s)
    expect tab.address() == "/" and scene.entries() == 11
  })
}

test "a player isn't offered the import" with scenarios, test_tabs {
  set_time_limit(2m)
  play(() => {
    tab = weir().ann.open_tab("/")
    expect tab.is_visible("Pools") and not tab.is_visible("Import counts")
    tab.visit("/pools/import")
    expect tab.is_visible("Only a technician or an admin can import counts.")
  })
}

test "a preview counts the undos that would be set aside apart from the moves"
    with scenarios, test_tabs {
  set_time_limit(2m)
  play(() => {
    scene = weir()
    scene.ann.send(moving(scene.coho, 4, 20))
    scene.ann.send(undoing(scene.coho, 2))
    scene.ann.send(moving(scene.coho, 4, 21))
    expect card(previewing(scene, march_sheet), 1)[4]
      .ends_with("ann wins 100 points. 2 claims or moves and 1 undo are set aside.")
  })
}
