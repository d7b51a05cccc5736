import test_tabs { open_tab }
import server/scenarios { TestClient, anonymous, checkpoint, consistently, start }
import ./account { joined, mailed_code, name_refusal, renaming, signed_in }
import ./main { play }
import ./people
import ./reset
import ./roles { Role }

// Returns someone whom the admin has invited, and their account's id.
pub fn invited(name: Str, role: Role = :player) -> (TestClient, Text) {
  (admin, since) = (signed_in("admin"), checkpoint())
  mailbox = name.lower_ascii()
  admin.send(Server.people.invite(name, "{mailbox}@example.com", role))
  anonymous().send(Server.reset.set_password(mailed_code(name, since), "a-password"))
  (signed_in(mailbox), id_of(admin, mailbox))
}

pub fn id_of(staff: TestClient, name: Str) -> Text {
  everyone = staff.send(Server.people.list())
  copy (everyone.first_where(it => it.email == "{name}@example.com") else panic("not listed")).id
}

test "an admin invites someone as a technician, demotes them, and disables them"
    with scenarios, test_tabs {
  play(() => {
    (office, since) = (signed_in("admin").open_tab("/account"), checkpoint())
    office.click("People")
    office.type("Their name", "ann")
    office.type("Their email", "ann@example.com")
    office.type("Their role", "technician")
    office.click("Invite")
    anonymous().send(Server.reset.set_password(mailed_code("ann", since), "a-password"))

    ann = signed_in("ann")
    expect ann.send(Server.people.list()).size == 2
    office.click("Change ann@example.com")
    office.click("Make player")
    expect ann.send(Server.people.list()) fails e and e.kind is :forbidden
    office.click("Change ann@example.com")
    office.click("Disable")
    expect ann.send(Server.people.list()) fails e and e.kind is :signed_out
  })
}

test "technicians can't give a role, or change their equals or an admin" with scenarios {
  play(() => {
    ((ann, _), _) = (invited("ann", :technician), invited("bo", :technician))
    inviting = Server.people.invite("cy", "cy@example.com", :technician)
    expect ann.send(inviting) fails e and e.kind is :forbidden
    for person in ann.send(Server.people.list()) {
      expect ann.send(Server.people.set_disabled(person.id, true)) fails e and e.kind is :forbidden
    }
  })
}

test "an admin can disable another, even the first, but not themselves" with scenarios {
  play(() => {
    ((ann, ann_id), first) = (invited("ann", :admin), signed_in("admin"))
    ann.send(Server.people.set_disabled(id_of(ann, "admin"), true))
    expect first.send(Server.people.list()) fails e and e.kind is :signed_out
    expect ann.send(Server.people.set_disabled(ann_id, true)) fails e and e.kind is :forbidden
  })
}

test "an invitation is refused if someone has its name, but can be sent again"
    with scenarios, test_tabs {
  play(() => {
    (admin, _) = (signed_in("admin"), joined("Ann"))
    (office, since) = (admin.open_tab("/people"), checkpoint())
    office.type("Their name", "ann")
    office.type("Their email", "ann+2@example.com")
    office.click("Invite")
    expect office.is_visible(name_refusal)

    for name in ["Cy", "Cy", "CY"] {
      sent = checkpoint()
      admin.send(Server.people.invite(name, "cy@example.com", :player))
      _ = mailed_code("cy", sent)
    }

    // A refusal leaves the last link as it was.
    expect admin.send(Server.people.invite("Ann", "cy@example.com", :player)) fails e
      and e.message == name_refusal
    expect consistently(20s, () => since.outgoing_calls("MAIL").size == 3)
    anonymous().send(Server.reset.set_password(mailed_code("cy", since), "a-password"))
    expect admin.send(Server.people.list()).map(it => it.name).sorted() == ["Admin", "Ann", "CY"]
  })
}

test "withdrawing an invitation frees its name" with scenarios {
  play(() => {
    admin = signed_in("admin")
    admin.send(Server.people.invite("Cy", "typo@example.com", :player))
    admin.send(Server.people.withdraw(id_of(admin, "typo")))
    expect admin.send(Server.people.invite("Cy", "cy@example.com", :player)) succeeds
  })
}

test "an admin who's added at start-up gets the first free name" with scenarios {
  play(() => {
    _ = joined("ann").send(renaming("ann", "ADMIN3"))
    for (address, name) in [("second", "Admin 2"), ("second", "Admin 2"), ("third", "Admin 4")] {
      start(["ADMIN_EMAIL={address}@example.com"])
      admin = signed_in(address)
      expect admin.send(Server.account.my_name()) == name and admin.send(Server.account.is_admin())
    }
  })
}
