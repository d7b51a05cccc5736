// Saving something again, after the page has given up on hearing what became of the first try.
import calls { Edit }
import test_tabs { BrowserTab, css }
import server/scenarios { anonymous, checkpoint, wait }
import ../share/terms { Terms }
import ./account
import ./counts
import ./history
import ./main { play }
import ./people
import ./pools
import ./reports
import ./reset
import ./saves
import ./helpers/pages { move_by_page, preview_by_page, sign_in_by_form }
import ./helpers/samples { march }
import ./helpers/scenes { Creek, creek, creek_terms }
import ./helpers/server { guess_of, moving, undoing }
import ./helpers/users { id_of, joined, mailed_code, renaming, signed_in }

// This includes those that were undone.
fn Creek.moves_listed(self) -> Int {
  @ann.send(Server.history.of_pool(@id)).count(it => it.deed is :moved(_, _))
}

fn Creek.counts(self) -> List<Int> {
  @ann.send(Server.reports.pool(@id)).counts.map(it => Int(it.fish))
}

// What `press` sends to this mutation is saved, but its replies are lost for 50 seconds.
fn with_replies_lost(tab: BrowserTab, mutation: Str, press: fn()) {
  tab.set_network(:lost_reply(100), only: mutation)
  press()
  wait(50s)
  tab.set_network(:ok)
  expect tab.screen().contains("This may or may not have been saved.")
}

fn says_saved_once(tab: BrowserTab) -> Bool { tab.screen().contains("saved only once") }

fn invite_di(tab: BrowserTab) {
  tab.type("Their name", "Di")
  tab.type("Their email", "di@example.com")
  tab.click("Invite")
}

fn change_person(tab: BrowserTab, name: Str, choice: Str) {
  tab.click("Change {name}@example.com")
  tab.click(choice)
}

test "a move whose replies were lost can be undone and made again" with scenarios, test_tabs {
  play(() => {
    scene = creek()
    tab = scene.ann.open_tab("/pools/{scene.id}")
    with_replies_lost(tab, "take_day", () => move_by_page(tab, "Mar 20"))
    tab.click("Undo my move")
    move_by_page(tab, "Mar 20")
    expect guess_of(scene.ann, scene.id) == (20, 50, 1) and scene.moves_listed() == 2
    expect tab.is_visible("Mar 20 is yours.") and not says_saved_once(tab)
  })
}

test "a sheet whose replies were lost can be saved again after a correction"
    with scenarios, test_tabs {
  set_time_limit(2m)
  play(() => {
    scene = creek()
    scene.tess.send(Server.counts.enter(scene.id, march(2), 100))
    tab = scene.admin.open_tab("/pools/import")
    tab.click("Replace counts that differ")
    preview_by_page(tab, "Date,Coho\n2027-03-02,900")
    with_replies_lost(tab, "imports/save", () => tab.click("Save 1 count"))
    _ = scene.tess.send(Server.counts.correct(scene.id, march(2), Edit.of(900, 100)))
    tab.click("Preview")
    tab.click("Save 1 count")
    expect scene.counts() == [900]
    expect tab.is_visible("Saved 1 count.") and not says_saved_once(tab)
  })
}

test "an invitation whose replies were lost can be withdrawn and sent again"
    with scenarios, test_tabs {
  play(() => {
    scene = creek()
    tab = scene.admin.open_tab("/people")
    with_replies_lost(tab, "invite", () => invite_di(tab))
    change_person(tab, "di", "Withdraw the invitation")
    since = checkpoint()
    invite_di(tab)
    expect tab.is_visible("Change di@example.com") and not says_saved_once(tab)
    anonymous().send(Server.reset.set_password(mailed_code("di", since), "a-password"))
  })
}

test "a disabling whose replies were lost can be reversed and made again"
    with scenarios, test_tabs {
  play(() => {
    scene = creek()
    tab = scene.admin.open_tab("/people")
    with_replies_lost(tab, "set_disabled", () => change_person(tab, "bo", "Disable"))
    scene.tess.send(Server.people.set_disabled(id_of(scene.tess, "bo"), false))
    wait(3s)
    change_person(tab, "bo", "Disable")
    expect anonymous().send(Server.account.sign_in("bo@example.com", "a-password")) fails _
    expect tab.texts(css(".badge")) == ["Disabled"] and not says_saved_once(tab)
  })
}

test "a move that stands is charged once, however late its request comes again"
    with scenarios, test_tabs {
  play(() => {
    scene = creek()
    if each(true, false) {
      tab = scene.ann.open_tab("/pools/{scene.id}")
      with_replies_lost(tab, "take_day", () => move_by_page(tab, "Mar 20"))
    } else {
      call = moving(scene.id, 3, 20, terms: creek_terms())
      for _ in 0..2 {
        scene.ann.with_header("idempotency-key", "move").send(call)
        wait(50s)
      }
    }

    expect guess_of(scene.ann, scene.id) == (20, 50, 1) and scene.moves_listed() == 1
  })
}

// ## Every save that can be reversed

table Save   | mutation: Str {
  move       | "take_day"
  sheet      | "imports/save"
  correction | "counts/correct"
  opening    | "pools/open"
  terms      | "pools/update"
  invitation | "people/invite"
  disabling  | "set_disabled"
  role       | "set_role"
  renaming   | "rename"
}

fn Creek.open_for(self, save: Save) -> BrowserTab {
  @tess.send(Server.counts.enter(@id, march(2), 100))
  match save {
    :move => @ann.open_tab("/pools/{@id}")
    :sheet => @admin.open_tab("/pools/import")
    :correction => @admin.open_tab("/pools/{@id}?show=counts")
    :opening => @admin.open_tab("/pools/new")
    :terms => @admin.open_tab("/pools/{@id}/edit")
    :invitation | :disabling | :role => @admin.open_tab("/people")
    :renaming => @ann.open_tab("/account")
  }
}

// This asks for just the same thing each time.
fn Save.press(self, tab: BrowserTab) {
  match self {
    :move => move_by_page(tab, "Mar 20")
    :sheet => {
      if not tab.is_checked("Replace counts that differ") {
        tab.click("Replace counts that differ")
        preview_by_page(tab, "Date,Coho\n2027-03-02,900")
      }

      tab.click("Save 1 count")
    }
    :correction => {
      if not tab.is_visible("Save the count") { tab.click("Correct Mar 2") }
      tab.type("Fish that day", "900")
      tab.click("Save the count")
    }
    :opening => {
      tab.type("Species", "Pink")
      for field in ["Counting starts", "Counting ends", "Last day to join"] {
        tab.type(field, "2027-06-01")
      }

      tab.click("Open the pool")
    }
    :terms => {
      tab.type("Species", "Pink ")
      tab.click("Save")
    }
    :invitation => invite_di(tab)
    :disabling => change_person(tab, "bo", "Disable")
    :role => change_person(tab, "bo", "Make technician")
    :renaming => {
      tab.type("Name", "Annie")
      tab.click("Change name")
    }
  }
}

// Puts things back, from another device.
fn Creek.reverse(self, save: Save) {
  match save {
    :move => @ann.send(undoing(@id, 2))
    :sheet | :correction => _ = @tess.send(Server.counts.correct(@id, march(2), Edit.of(900, 100)))
    :opening => @admin.send(Server.pools.call_off(@pink_pools()[0]))
    :terms => {
      pink = Terms { ..creek_terms(), species: "Pink" }
      _ = @tess.send(Server.pools.update(@id, Edit.of(pink, creek_terms())))
    }
    :invitation => @tess.send(Server.people.withdraw(id_of(@tess, "di")))
    :disabling => @tess.send(Server.people.set_disabled(id_of(@tess, "bo"), false))
    :role => @admin.send(Server.people.set_role(id_of(@tess, "bo"), :player))
    :renaming => _ = @ann.send(renaming("Annie", "ann"))
  }
}

fn Creek.pink_pools(self) -> List<Text> {
  all = @ann.send(Server.reports.all_pools())
  all.filter(it => it.terms.species == "Pink" and it.phase is :open).map(it => copy it.id)
}

fn Creek.has(self, save: Save) -> Bool {
  everyone = @tess.send(Server.people.list())
  match save {
    :move => guess_of(@ann, @id).0 == 20
    :sheet | :correction => @counts() == [900]
    :opening | :terms => @pink_pools().size == 1
    :invitation => everyone.any(it => it.name == "Di")
    :disabling => everyone.any(it => it.is_disabled)
    :role => everyone.count(it => it.role is :technician) == 2
    :renaming => everyone.any(it => it.name == "Annie")
  }
}

// The first try never arrives.
fn Save.press_in_vain(self, tab: BrowserTab) {
  tab.set_network(:lost_request(100), only: @mutation)
  @press(tab)
  wait(50s)
  tab.set_network(:ok)
}

test "whatever is saved unheard and then reversed is carried out when it's asked for again"
    with scenarios, test_tabs {
  set_time_limit(5m)
  save = Save.all[each(0..9)]
  play(() => {
    scene = creek()
    tab = scene.open_for(save)
    with_replies_lost(tab, save.mutation, () => save.press(tab))
    expect scene.has(save)
    scene.reverse(save)
    wait(3s)
    if save is :move {
      // The calendar stops the first press after a guess has changed on another device.
      save.press(tab)
      expect tab.screen().contains("That wasn't saved, because this has changed")
    }

    save.press(tab)
    expect scene.has(save) and not says_saved_once(tab)
  })
}

// The page offers the others again only once they've been reversed.
test "a form that's sent again while its change stands is saved once" with scenarios, test_tabs {
  set_time_limit(5m)
  save: Save = each(:sheet, :correction, :opening, :terms, :invitation, :renaming)
  play(() => {
    scene = creek()
    tab = scene.open_for(save)
    with_replies_lost(tab, save.mutation, () => save.press(tab))
    (history, since) = (scene.ann.send(Server.history.of_pool(scene.id)), checkpoint())
    save.press(tab)
    wait(20s)
    expect scene.has(save) and scene.ann.send(Server.history.of_pool(scene.id)) == history
    expect since.outgoing_calls("MAIL") == []
  })
}

test "one press saves once, even if it's reversed before its reply comes"
    with scenarios, test_tabs {
  set_time_limit(5m)
  (save, follows_lost_try) = (Save.all[each(0..9)], each(true, false))
  play(() => {
    scene = creek()
    tab = scene.open_for(save)
    if follows_lost_try { save.press_in_vain(tab) }
    tab.set_network(:lost_reply(1), only: save.mutation)
    save.press(tab)
    expect scene.has(save)
    scene.reverse(save)
    wait(20s)
    expect not scene.has(save)
  })
}

test "a count that's entered again after a correction isn't said to be saved"
    with scenarios, test_tabs {
  play(() => {
    scene = creek()
    tab = scene.admin.open_tab("/pools/{scene.id}")
    tab.click("Enter a count")
    tab.type("Fish that day", "90")
    with_replies_lost(tab, "counts/enter", () => tab.click("Save the count"))
    is_corrected = each(true, false)
    if is_corrected {
      _ = scene.tess.send(Server.counts.correct(scene.id, march(1), Edit.of(90, 10)))
    }

    tab.click("Save the count")
    expect tab.is_visible("Saved 90 fish for Mar 1.") != is_corrected
    expect tab.screen().contains("That day already has a count of 10.") == is_corrected
  })
}

test "a sheet that's sent again after its new day was corrected isn't said to be saved"
    with scenarios, test_tabs {
  set_time_limit(2m)
  play(() => {
    scene = creek()
    tab = scene.admin.open_tab("/pools/import")
    preview_by_page(tab, "Date,Coho\n2027-03-02,900")
    with_replies_lost(tab, "imports/save", () => tab.click("Save 1 count"))
    _ = scene.tess.send(Server.counts.correct(scene.id, march(2), Edit.of(900, 100)))
    tab.click("Save 1 count")
    expect tab.is_visible("Nothing was saved, since the preview has changed. Check it again.")
    expect scene.counts() == [100] and not says_saved_once(tab)
  })
}

test "after an undo whose replies were lost, the next move can be undone"
    with scenarios, test_tabs {
  play(() => {
    scene = creek()
    tab = scene.ann.open_tab("/pools/{scene.id}")
    move_by_page(tab, "Mar 20")
    with_replies_lost(tab, "undo_move", () => tab.click("Undo my move"))
    move_by_page(tab, "Mar 20")
    expect guess_of(scene.ann, scene.id) == (20, 50, 1) and scene.moves_listed() == 2
    tab.click("Undo my move")
    expect guess_of(scene.ann, scene.id) == (3, 100, 0) and scene.moves_listed() == 2
  })
}

// A change of password has no stored answer, so it doesn't go through `saving.carry_out`.
test "a password that's changed unheard, and changed back, can be changed again"
    with scenarios, test_tabs {
  play(() => {
    tab = signed_in("admin").open_tab("/account")
    with_replies_lost(tab, "change_password", () => change_password(tab, "a", "b"))
    phone = anonymous().open_tab("/account", browser: "phone")
    sign_in_by_form(phone, "admin", "b-password")
    change_password(phone, "b", "a")
    sign_in_by_form(tab, "admin", "a-password")
    change_password(tab, "a", "b")
    expect anonymous().send(Server.account.sign_in("admin@example.com", "b-password")) succeeds
  })
}

fn change_password(tab: BrowserTab, from: Str, to: Str) {
  tab.type("Current password", "{from}-password")
  tab.type("New password", "{to}-password")
  tab.click("Change password")
}

test "a user's count of saves rises with their own changes, but not with a repeat or a refusal"
    with scenarios {
  play(() => {
    (ann, bo) = (joined("ann"), joined("bo"))
    before = ann.send(Server.saves.count())
    _ = bo.send(renaming("bo", "Bob"))
    expect ann.send(renaming("ann", "Bob")) fails _
    expect ann.send(Server.saves.count()) == before
    for _ in 0..2 {
      _ = ann.with_header("idempotency-key", "name").send(renaming("ann", "Annie"))
    }

    expect ann.send(Server.saves.count()) == before + 1
  })
}
