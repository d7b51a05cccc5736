// Scenes run the real main on a simulated network, disk and clock. reports.tests has examples.
import server/scenarios
import ./counts
import ./history
import ./people
import ./reports
import ./standings
import ./helpers/samples { march }
import ./helpers/scenes { rivals }
import ./helpers/users { accepts, invite_as, joined }  // `joined` is for stet eval

// Starts the server, with an admin and a mail relay, and runs a scene.
pub fn play(scene: fn()) {
  settings: [Str] = [
    "ADMIN_EMAIL=admin@example.com",
    "ADMIN_PASSWORD=a-password",
    "SMTP={scenarios.mail_relay_address("smtp")}",
    "MAIL_FROM=app@example.com",
    "SITE_URL=https://app.example",
  ]

  scenarios.run(main, settings: settings, scene)
}

// Every build in a scene runs today's code, so this can't show that an earlier release's data
// opens.
test "a new build on the same data shows what the last one did, and its links still work"
    with scenarios {
  play(() => {
    scene = rivals()
    scene.admin.send(Server.counts.enter(scene.id, march(5), 1000))
    code = invite_as(scene.admin, "di")
    shown = [0, 1].map(build => {
      scenarios.start_build(build, [])
      (
        scene.admin.send(Server.reports.pool(scene.id)),
        scene.admin.send(Server.history.of_pool(scene.id)),
        scene.admin.send(Server.standings.of(none, none)),
        scene.admin.send(Server.people.list()),
      )
    })

    expect shown[0] == shown[1] and accepts(code)
  })
}
