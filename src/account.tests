import tasks
import test_tabs { css, open_tab }
import server/scenarios { anonymous, checkpoint, consistently }
import ./main { play }
import ./people
import ./reset
import ./helpers/pages { sign_in_by_form }
import ./helpers/samples { coho }
import ./helpers/server { open_pool }
import ./helpers/users { invited, joined, mailed_code, name_refusal, renaming, signed_in }

test "signing in takes the right password, which its owner can change" with scenarios, test_tabs {
  play(() => {
    (_, tab) = (joined("ann"), open_tab("/"))
    sign_in_by_form(tab, "ann", "a-wrong-one")
    expect tab.is_visible("Those details don't match an account.")
    sign_in_by_form(tab, "ann", "a-password")
    tab.visit("/account")
    tab.type("Current password", "a-password")
    tab.type("New password", "another-password")
    tab.click("Change password")
    expect tab.is_visible("Your password has been changed.")
  })
}

test "a request to join is refused, even with the code from an invitation" with scenarios {
  play(() => {
    (admin, since) = (signed_in("admin"), checkpoint())
    admin.send(Server.people.invite("Di", "di@example.com", :player))
    codes: List<Text?> = [none, "", mailed_code("di", since)]
    for name in ["bo", "di"] {
      email = "{name}@example.com"
      for code in codes {
        expect anonymous().send(Server.account.join(name, email, "a-password", code)) fails e
          and e.kind is :forbidden
          and e.message == "You need an invitation to join."
      }

      expect anonymous().send(Server.account.sign_in(email, "a-password")) fails _
    }

    expect consistently(20s, () => since.outgoing_calls("MAIL").size == 1)
  })
}

test "someone changes their name, but not to a blank" with scenarios, test_tabs {
  play(() => {
    admin = signed_in("admin")
    tab = admin.open_tab("/account")
    tab.type("Name", each(" ", "\u{2800}"))
    tab.click("Change name")
    expect tab.is_visible(blank_refusal)
    tab.type("Name", "Marta")
    tab.click("Change name")
    expect admin.send(Server.account.my_name()) == "Marta"
  })
}

const blank_refusal = "Enter a name of up to 100 characters."

test "a name is refused if another account has it, even a disabled or an invited one"
    with scenarios, test_tabs {
  play(() => {
    (admin, ann, (_, bo_id)) = (signed_in("admin"), joined("Ann"), invited("Bo"))
    admin.send(Server.people.set_disabled(bo_id, true))
    admin.send(Server.people.invite("Di", "di@example.com", :player))
    for taken in ["admin", " B O ", "di"] {
      expect ann.send(renaming("Ann", taken)) fails e and e.message == name_refusal
    }

    tab = ann.open_tab("/account")
    tab.type("Name", "admin")
    tab.click("Change name")
    expect tab.is_visible(name_refusal)
    tab.type("Name", "ANN")
    tab.click("Change name")
    expect ann.send(Server.account.my_name()) == "ANN"

    // A name that's given up is free.
    _ = admin.send(renaming("Admin", "Marta"))
    expect ann.send(renaming("ANN", "admin")) == "admin"
  })
}

test "nobody takes a name by adding an invisible character, or has only that" with scenarios {
  hidden = each("\u{fffc}", "\u{fff9}", "\u{2800}", "\u{1}", "\u{7f}")
  play(() => {
    (admin, _, bo) = (signed_in("admin"), joined("Ann"), joined("Bo"))
    for (name, refusal) in [("Ann{hidden}", name_refusal), (Text(hidden), blank_refusal)] {
      expect bo.send(renaming("Bo", name)) fails e and e.message == refusal
      expect admin.send(Server.people.invite(name, "cy@example.com", :player)) fails e
        and e.message == refusal
    }

    // This begins with a Cyrillic letter.
    expect bo.send(renaming("Bo", "\u{410}nn")) succeeds
  })
}

test "a name that's blank or too long gets the same refusal, in a renaming or an invitation"
    with scenarios {
  name = each("", "x".repeat(101))
  play(() => {
    admin = signed_in("admin")
    expect admin.send(renaming("Admin", name)) fails e and e.message == blank_refusal

    // This is written out, since the name doesn't fit the call's type.
    body = `{"email": "cy@example.com", "role": "player", "name": "` + name + `"}`
    expect admin.with_header("idempotency-key", "cy")
        .post("/_calls/people/invite", body)
        .text_at("message")
      == blank_refusal
  })
}

test "a name can be 100 characters, even those that take the most room" with scenarios {
  // Each of these grows when names are compared.
  name = each("\u{1d160}", "\u{fb2c}", "\u{1f82}").repeat(100)
  play(() => {
    expect joined("ann").send(renaming("ann", name)) == name
    expect joined("bo").send(renaming("bo", name)) fails e and e.message == name_refusal
  })
}

test "when two people and an invitation ask for one name at once, just one gets it" with scenarios {
  play(() => {
    simulate(only: [], () => {
      (admin, ann, cy) = (signed_in("admin"), joined("Ann"), joined("Cy"))
      (first, second, third) = tasks.all(
        () => ann.post_call(renaming("Ann", "Robin")),
        () => cy.post_call(renaming("Cy", "Robin")),
        () => admin.post_call(Server.people.invite("Robin", "robin@example.com", :player)),
      )

      replies = [first, second, third]
      expect replies.count(reply => reply.status() == 200) == 1
      expect replies.count(reply => reply.contains(name_refusal)) == 2
      expect admin.send(Server.people.list()).count(person => person.name == "Robin") == 1
    })
  })
}

test "a visitor can't create an account, and has to be invited" with scenarios, test_tabs {
  play(() => {
    ((_, id), _, (tess, _)) = (open_pool(coho()), joined("ann"), invited("tess", :technician))
    (tab, since) = (open_tab("/"), checkpoint())
    expect tab.is_visible("New here? Ask the station for an invitation.")
    expect tab.texts(css("button, a")) == ["Sign in", "Forgot your password?"]
    joining = Server.account.join("Annie", "ann+2@example.com", "a-password", none)
    expect anonymous().send(joining) fails e and e.message == "You need an invitation to join."

    // Asking for a new password isn't a way in either.
    anonymous().send(Server.reset.send_link("ann+2@example.com"))

    tess.send(Server.people.invite("Cy", "cy@example.com", :player))
    tab.visit("/reset#{mailed_code("cy", since)}")
    tab.type("Password", "a-password")
    tab.click("Set password")
    tab.click("Sign in with it")
    sign_in_by_form(tab, "cy", "a-password")
    tab.visit("/pools/{id}")
    tab.click("Mar 12")
    tab.click("Claim this day")
    expect tab.is_visible("Your day is Mar 12")
    expect consistently(20s, () => since.outgoing_calls("MAIL").size == 1)
  })
}
