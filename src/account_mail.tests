import test_tabs
import server/scenarios { anonymous, checkpoint, move_clock, start }
import ./main { play }
import ./reset
import ./helpers/scenes { rivals }
import ./helpers/server { guess_of, moving }
import ./helpers/users { accepts, invite_as, mailed_code }

test "an invitation's link works after six days, but not after eight" with scenarios {
  play(() => {
    admin = rivals().admin
    (dis_code, eds_code) = (invite_as(admin, "di"), invite_as(admin, "ed"))
    move_clock(24h * 6)
    expect accepts(dis_code)
    move_clock(24h * 2)
    expect not accepts(eds_code)
  })
}

test "a link for a forgotten password works after 55 minutes, but not after 65" with scenarios {
  play(() => {
    (_, since) = (rivals(), checkpoint())
    for name in ["ann", "bo"] {
      anonymous().send(Server.reset.send_link("{name}@example.com"))
    }

    (anns_code, bos_code) = (mailed_code("ann", since), mailed_code("bo", since))
    move_clock(55m)
    expect accepts(anns_code)
    move_clock(10m)
    expect not accepts(bos_code)
  })
}

test "with no mail relay, whatever needs a mail is refused, and the pools go on"
    with scenarios, test_tabs {
  refusal = "This site can't send email yet."
  play(() => {
    scene = rivals()
    start(["SMTP="])

    office = scene.admin.open_tab("/people")
    office.type("Their name", "Di")
    office.type("Their email", "di@example.com")
    office.click("Invite")
    expect office.is_visible(refusal) and not office.is_visible("Change di@example.com")

    phone = anonymous().open_tab("/", browser: "phone")
    phone.click("Forgot your password?")
    phone.type("Email", "ann@example.com")
    phone.click("Send a link")
    expect phone.is_visible(refusal)

    scene.ann.send(moving(scene.id, 10, 20))
    expect guess_of(scene.ann, scene.id) == (20, 50, 1)
  })
}
