// Saving something again, after the page has given up on hearing what became of the first try.
import calls { Edit, Seen }
import test_tabs { BrowserTab, css }
import server/scenarios { TestClient, anonymous, checkpoint, wait }
import ../share/terms { Terms }
import ./account { joined, mailed_code }
import ./contest { Offer }
import ./counts
import ./history
import ./main { play }
import ./people
import ./people { id_of, invited }
import ./picks
import ./picks { open_pool }
import ./pools { march, steelhead }
import ./preview { preview }
import ./reports
import ./reset
import ./undos { move_by_page, set_clock }

data Creek { id: Text, admin: TestClient, tess: TestClient, ann: TestClient }

fn creek_terms() -> Terms { Terms { ..steelhead(), species: "Coho", target: 600 } }

// On March 1, Ann claimed March 3 and Bo claimed March 4. It's now noon on March 5.
fn creek() -> Creek {
  (admin, id) = open_pool(creek_terms())
  scene = Creek { id, admin, tess: invited("tess", :technician).0, ann: joined("ann") }
  free_claim = Seen.of(Offer { held_day: none, points: 100, target: 600 })
  scene.ann.send(Server.picks.take_day(id, march(3), free_claim))
  joined("bo").send(Server.picks.take_day(id, march(4), free_claim))
  set_clock(5, 12h)
  scene
}

// Ann's day, points and moves, and how many moves the history lists.
fn Creek.anns_guess(self) -> (Int, Int, Int, Int) {
  me = @ann.send(Server.reports.pool(@id)).me else panic("Ann has claimed")
  listed = @ann.send(Server.history.of_pool(@id)).count(it => it.deed is :moved(_, _))
  (me.day.day, me.points, me.moves, listed)
}

fn Creek.counts(self) -> List<Int> {
  @ann.send(Server.reports.pool(@id)).counts.map(it => Int(it.fish))
}

// What `press` sends to this mutation is saved, but its replies are lost for 50 seconds.
fn with_replies_lost(tab: BrowserTab, mutation: Str, press: fn()) {
  tab.set_network(:lost_reply(100), only: mutation)
  press()
  wait(50s)
  tab.set_network(:ok)
  expect tab.screen().contains("This may or may not have been saved.")
}

fn says_saved_once(tab: BrowserTab) -> Bool { tab.screen().contains("saved only once") }

fn invite_di(tab: BrowserTab) {
  tab.type("Their name", "Di")
  tab.type("Their email", "di@example.com")
  tab.click("Invite")
}

fn change_person(tab: BrowserTab, name: Str, choice: Str) {
  tab.click("Change {name}@example.com")
  tab.click(choice)
}

test "a move whose replies were lost can be undone and made again" with scenarios, test_tabs {
  play(() => {
    scene = creek()
    tab = scene.ann.open_tab("/pools/{scene.id}")
    with_replies_lost(tab, "take_day", () => move_by_page(tab, "Mar 20"))
    tab.click("Undo my move")
    move_by_page(tab, "Mar 20")
    expect scene.anns_guess() == (20, 50, 1, 2)
    expect tab.is_visible("Mar 20 is yours.") and not says_saved_once(tab)
  })
}

test "a sheet whose replies were lost can be saved again after a correction"
    with scenarios, test_tabs {
  set_time_limit(2m)
  play(() => {
    scene = creek()
    scene.tess.send(Server.counts.enter(scene.id, march(2), 100))
    tab = scene.admin.open_tab("/pools/import")
    tab.click("Replace counts that differ")
    preview(tab, "Date,Coho\n2027-03-02,900")
    with_replies_lost(tab, "imports/save", () => tab.click("Save 1 count"))
    _ = scene.tess.send(Server.counts.correct(scene.id, march(2), Edit.of(900, 100)))
    tab.click("Preview")
    tab.click("Save 1 count")
    expect scene.counts() == [900]
    expect tab.is_visible("Saved 1 count.") and not says_saved_once(tab)
  })
}

test "an invitation whose replies were lost can be withdrawn and sent again"
    with scenarios, test_tabs {
  play(() => {
    scene = creek()
    tab = scene.admin.open_tab("/people")
    with_replies_lost(tab, "invite", () => invite_di(tab))
    change_person(tab, "di", "Withdraw the invitation")
    since = checkpoint()
    invite_di(tab)
    expect tab.is_visible("Change di@example.com") and not says_saved_once(tab)
    anonymous().send(Server.reset.set_password(mailed_code("di", since), "a-password"))
  })
}

test "a disabling whose replies were lost can be reversed and made again"
    with scenarios, test_tabs {
  play(() => {
    scene = creek()
    tab = scene.admin.open_tab("/people")
    with_replies_lost(tab, "set_disabled", () => change_person(tab, "bo", "Disable"))
    scene.tess.send(Server.people.set_disabled(id_of(scene.tess, "bo"), false))
    wait(3s)
    change_person(tab, "bo", "Disable")
    expect anonymous().send(Server.account.sign_in("bo@example.com", "a-password")) fails _
    expect tab.texts(css(".badge")) == ["Disabled"] and not says_saved_once(tab)
  })
}
