import calls { Seen }
import server/access_test { Customer }
import server/scenarios { anonymous }
import server/two_worlds
import ./counts
import ./imports
import ./main { play }
import ./people
import ./preview { Preview }
import ./helpers/samples { march }
import ./helpers/server { claiming, moving, open_pool, undoing }
import ./helpers/users { invited, joined }

// Everyone at a station shares its pools, so this is about roles. It fails if a player can use
// what's only for technicians, or a technician what's only for admins. It finds each export by
// itself.
test "each route refuses the roles that it isn't for" with scenarios {
  set_time_limit(5m)
  access_test.run(play, set_up_users, [:shared("/*")])
}

// The test above lets a `:shared` route send anything. This one plays a scene twice, changing only
// a secret, and fails if any route then sends an outsider something different.
test "only technicians and admins can tell what a player's email address is" with scenarios {
  set_time_limit(5m)
  two_worlds.run(play, worlds => {
    ((admin, id), (bo, _)) = (open_pool(), invited("bo"))
    _ = worlds.secretly_either(
      owner: admin,
      outsiders: [copy bo, anonymous()],
      () => admin.post_call(Server.people.invite("Ann", "ann@example.com", :player)),
      () => admin.post_call(Server.people.invite("Ann", "amy@example.com", :player)),
    )

    // The test can't make up these arguments for itself.
    expect bo.send(Server.counts.enter(id, march(1), 5)) fails _
    nothing = Seen.of(Preview { ignored_columns: [], skipped_count: 0, pools: [] })
    expect bo.send(Server.imports.save("Date", false, nothing)) fails _
    bo.send(claiming(id, 10))
  })
}

// List what a lower role may use after `except`, so that a route that's added later is refused too.
const only_for_admins = """
  /_calls/people/* except /_calls/people/list /_calls/people/invite /_calls/people/withdraw
  /_calls/people/set_disabled
  """

const needs_an_account = """
  /_calls/* except /_calls/account/join /_calls/account/sign_in /_calls/reset/* /_calls/session
  /_calls/sign_out
  """

// This is called for each of two users, on one server. If the test can't make an export work, it
// prints a line to add here, and a release waits for that.
fn set_up_users(name: Str) -> Customer {
  (user, signed_out, (admin, id)) = (joined(name), joined("old-{name}"), open_pool())
  expect signed_out.post("/_calls/sign_out", "").status() == 204
  (technician, _) = invited("technician-{name}", :technician)
  (leaver, leaver_id) = invited("left-{name}", :technician)
  admin.send(Server.people.set_disabled(leaver_id, true))
  user.send(claiming(id, 10))
  user.send(moving(id, 10, 11))
  user.send(undoing(id, 1))
  Customer {
    people: [user],
    staff: [admin, copy technician],
    staff_only: ["/_calls/people/*", "/_calls/pools/*", "/_calls/counts/*", "/_calls/imports/*"],
    refused: [
      (signed_out, needs_an_account),
      (leaver, needs_an_account),
      (copy technician, "/_calls/pools/call_off"),
      (technician, only_for_admins),
    ],
  }
}
