import tasks
import test_tabs
import server/scenarios { TestClient, anonymous, checkpoint, consistently, start }
import ./main { play }
import ./people
import ./reset
import ./roles { Role }
import ./helpers/server { crash_and_restart }
import ./helpers/users {
  accepts, id_of, invite_as, invited, joined, mailed_code, name_refusal, renaming, signed_in,
}

test "an admin invites someone as a technician, demotes them, and disables them"
    with scenarios, test_tabs {
  play(() => {
    (office, since) = (signed_in("admin").open_tab("/account"), checkpoint())
    office.click("People")
    office.type("Their name", "ann")
    office.type("Their email", "ann@example.com")
    office.type("Their role", "technician")
    office.click("Invite")
    anonymous().send(Server.reset.set_password(mailed_code("ann", since), "a-password"))

    ann = signed_in("ann")
    expect ann.send(Server.people.list()).size == 2
    office.click("Change ann@example.com")
    office.click("Make player")
    expect ann.send(Server.people.list()) fails e and e.kind is :forbidden
    office.click("Change ann@example.com")
    office.click("Disable")
    expect ann.send(Server.people.list()) fails e and e.kind is :signed_out
  })
}

test "technicians can't give a role, or change their equals or an admin" with scenarios {
  play(() => {
    ((ann, _), _) = (invited("ann", :technician), invited("bo", :technician))
    inviting = Server.people.invite("cy", "cy@example.com", :technician)
    expect ann.send(inviting) fails e and e.kind is :forbidden
    for person in ann.send(Server.people.list()) {
      expect ann.send(Server.people.set_disabled(person.id, true)) fails e and e.kind is :forbidden
    }
  })
}

test "an admin can disable another, even the first, but not themselves" with scenarios {
  play(() => {
    ((ann, ann_id), first) = (invited("ann", :admin), signed_in("admin"))
    ann.send(Server.people.set_disabled(id_of(ann, "admin"), true))
    expect first.send(Server.people.list()) fails e and e.kind is :signed_out
    expect ann.send(Server.people.set_disabled(ann_id, true)) fails e and e.kind is :forbidden
  })
}

test "an invitation is refused if someone has its name, but can be sent again"
    with scenarios, test_tabs {
  play(() => {
    (admin, _) = (signed_in("admin"), joined("Ann"))
    (office, since) = (admin.open_tab("/people"), checkpoint())
    office.type("Their name", "ann")
    office.type("Their email", "ann+2@example.com")
    office.click("Invite")
    expect office.is_visible(name_refusal)

    for name in ["Cy", "Cy", "CY"] {
      sent = checkpoint()
      admin.send(Server.people.invite(name, "cy@example.com", :player))
      _ = mailed_code("cy", sent)
    }

    // A refusal leaves the last link as it was.
    expect admin.send(Server.people.invite("Ann", "cy@example.com", :player)) fails e
      and e.message == name_refusal
    expect consistently(20s, () => since.outgoing_calls("MAIL").size == 3)
    anonymous().send(Server.reset.set_password(mailed_code("cy", since), "a-password"))
    expect admin.send(Server.people.list()).map(it => it.name).sorted() == ["Admin", "Ann", "CY"]
  })
}

test "withdrawing an invitation frees its name" with scenarios {
  play(() => {
    admin = signed_in("admin")
    admin.send(Server.people.invite("Cy", "typo@example.com", :player))
    admin.send(Server.people.withdraw(id_of(admin, "typo")))
    expect admin.send(Server.people.invite("Cy", "cy@example.com", :player)) succeeds
  })
}

test "an admin who's added at start-up gets the first free name" with scenarios {
  play(() => {
    _ = joined("ann").send(renaming("ann", "ADMIN3"))
    for (address, name) in [("second", "Admin 2"), ("second", "Admin 2"), ("third", "Admin 4")] {
      start(["ADMIN_EMAIL={address}@example.com"])
      admin = signed_in(address)
      expect admin.send(Server.account.my_name()) == name and admin.send(Server.account.is_admin())
    }
  })
}

// ## Invitations whose sender is removed

fn listed_names(staff: TestClient) -> List<Text> {
  staff.send(Server.people.list()).map(it => it.name).sorted()
}

test "disabling or demoting an admin withdraws the invitations that she was the last to send"
    with scenarios {
  is_disabled = each(true, false)
  play(() => {
    (admin, (eve, eve_id)) = (signed_in("admin"), invited("eve", :admin))
    fays_code = invite_as(eve, "fay", :admin)
    expect accepts(invite_as(eve, "gus"))
    _ = invite_as(eve, "hal")
    hals_code = invite_as(admin, "hal")
    crash_and_restart()

    for is_removed in [true, false] {
      if is_disabled {
        admin.send(Server.people.set_disabled(eve_id, is_removed))
      } else {
        admin.send(Server.people.set_role(eve_id, if is_removed { :technician } else { :admin }))
      }

      expect not accepts(fays_code)
      expect listed_names(admin) == ["Admin", "eve", "gus", "hal"]
      since = checkpoint()
      anonymous().send(Server.reset.send_link("fay@example.com"))
      expect consistently(20s, () => since.outgoing_calls("MAIL").is_empty())
    }

    expect signed_in("gus").send(renaming("gus", "Fay")) == "Fay"
    expect admin.send(Server.people.invite("Faye", "fay@example.com", :player)) succeeds
    expect accepts(hals_code)
  })
}

test "an invitation is withdrawn with its sender, even if it has been disabled or promoted"
    with scenarios {
  play(() => {
    (admin, (tess, tess_id)) = (signed_in("admin"), invited("tess", :technician))
    for name in ["fay", "gus"] { _ = invite_as(tess, name) }
    admin.send(Server.people.set_disabled(id_of(admin, "fay"), true))
    admin.send(Server.people.set_role(id_of(admin, "gus"), :admin))
    admin.send(Server.people.set_role(tess_id, :player))
    expect listed_names(admin) == ["Admin", "tess"]
  })
}

test "a promotion withdraws nothing" with scenarios {
  play(() => {
    (tess, tess_id) = invited("tess", :technician)
    code = invite_as(tess, "ivy")
    signed_in("admin").send(Server.people.set_role(tess_id, :admin))
    expect accepts(code)
  })
}

type Sender = eve | tom
type Guest = fay | gus | hal

// Eve and Tom begin as admins, and it's the first admin who changes them.
type Event =
  | invite(Sender, Guest, is_as_admin: Bool)
  | accept(Guest)
  | withdraw(Guest)
  | set_disabled(Sender, Bool)
  | set_role(Sender, Role)
  | restart

// The accounts, as they're kept by hand from the rules in README.md and NOTES.md.
data Office {
  admin: TestClient,
  roles: List<Role> = [:admin, :admin],      // by Sender
  is_disabled: List<Bool> = [false, false],  // by Sender
  waiting: Map<Guest, (Sender, Role)> = Map(),
  joined: Set<Guest> = Set(),
  codes: Map<Guest, Text> = Map(),  // the latest that each was mailed
}

fn Office.take(edit self, event: Event) {
  match event {
    :invite(sender, guest, is_as_admin) => {
      role = @roles[Int(sender)]
      if @is_disabled[Int(sender)] or role is :player or @joined.has(guest) { return }
      if role is :technician and @waiting.get(guest)?.1 == Role.admin { return }
      given: Role = if is_as_admin and role is :admin { :admin } else { :player }
      @codes[guest] = invite_as(signed_in(sender.name), guest.name, given)
      @waiting[guest] = (sender, given)
    }
    :accept(guest) => if @codes.get(guest) is some(code) {
      expect accepts(code) == @waiting.has(guest)
      if @waiting.swap_remove(guest) is not none { _ = @joined.add(guest) }
    }
    :withdraw(guest) => if @waiting.swap_remove(guest) is not none {
      @admin.send(Server.people.withdraw(id_of(@admin, guest.name)))
    }
    :set_disabled(sender, is_disabled) => {
      @admin.send(Server.people.set_disabled(id_of(@admin, sender.name), is_disabled))
      if is_disabled { @waiting.retain((_, sent) => sent.0 != sender) }
      @is_disabled[Int(sender)] = is_disabled
    }
    :set_role(sender, role) => {
      @admin.send(Server.people.set_role(id_of(@admin, sender.name), role))
      if Int(role) < Int(@roles[Int(sender)]) { @waiting.retain((_, sent) => sent.0 != sender) }
      @roles[Int(sender)] = role
    }
    :restart => crash_and_restart()
  }

  guests = Guest.all.filter(it => @waiting.has(it) or @joined.has(it)).map(it => Text(it.name))
  expect listed_names(@admin) == (guests + ["Admin", "eve", "tom"]).sorted()
}

test "a link works just until it's used or withdrawn, or its last sender is disabled or demoted" (
  rounds: [(Sender, Guest, Bool, [Event; 3]); 4],
) with scenarios {
  set_time_limit(2m)
  play(() => {
    for sender in Sender.all { _ = invited(sender.name, :admin) }
    var office = Office { admin: signed_in("admin") }
    for (sender, guest, is_as_admin, events) in rounds {
      office.take(:invite(sender, guest, is_as_admin))
      for event in events { office.take(event) }
    }

    for guest in Guest.all { office.take(:accept(guest)) }
  })
}

test "no invitation outlasts its sender, though it's sent or accepted as she's removed"
    with scenarios {
  is_disabled = each(true, false)
  play(() => {
    simulate(only: [], () => {
      (admin, (eve, eve_id)) = (signed_in("admin"), invited("eve", :admin))
      code = invite_as(eve, "gus")
      (_, has_joined, _) = tasks.all(
        () => eve.post_call(Server.people.invite("fay", "fay@example.com", :admin)),
        () => accepts(code),
        () => admin.send(
          if is_disabled {
            Server.people.set_disabled(eve_id, true)
          } else {
            Server.people.set_role(eve_id, :technician)
          }
        ),
      )

      expect listed_names(admin).filter(name => name != "gus") == ["Admin", "eve"]
      expect listed_names(admin).has("gus") == has_joined
    })
  })
}
