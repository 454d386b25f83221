import server/access_test { Customer }
import server/scenarios { anonymous }
import server/two_worlds
import ./account { joined, signed_in }
import ./districts { add_district }
import ./helpers { day }
import ./main { play }
import ./people { invited }
import ./review { accept_from, return_to }
import ./sizes { add_size }
import ./utility { engineer }
import ./years { started }

// This fails if a user can see or change what's another's, or use what's only for staff. It finds
// each export by itself, so only what's meant to be shared is listed here.
test "each route keeps users apart" with scenarios {
  set_time_limit(5m)
  access_test.run(play_with_a_year, set_up_users, [
    :shared("/_calls/account/join"),
    :shared("/_calls/reset/*"),
    // secrecy.tests checks that these wait for a hand-in.
    :shared("/_calls/requests/* /_calls/orders/show"),
  ])
}

// The test above lets a `:shared` route send anything. This one plays a scene twice, changing only
// a secret, and fails if any route then sends an outsider something different.
test "only staff can tell what a member's email address is" with scenarios {
  set_time_limit(5m)
  two_worlds.run(play, worlds => {
    (admin, (bo, _)) = (signed_in("admin"), invited("bo"))
    _ = worlds.secretly_either(
      owner: admin,
      outsiders: [bo, anonymous()],
      () => admin.post_call(Server.people.invite("Ann", "ann@example.com", :engineer)),
      () => admin.post_call(Server.people.invite("Ann", "amy@example.com", :engineer)),
    )

    // two_worlds can't make up a year that's near enough.
    starting = Server.years.start_first(2028, day("2027-04-30"))
    expect bo.post_call(starting).status() == 403
    expect anonymous().post_call(starting).status() == 401
  })
}

// List what a lower role may use after `except`, so that a route that's added later is refused too.
const only_for_admins = """
  /_calls/people/* except /_calls/people/list /_calls/people/invite /_calls/people/withdraw
  /_calls/people/set_disabled /_calls/people/districts /_calls/people/set_district
  """

fn play_with_a_year(scene: fn()) {
  play(() => {
    _ = add_size(started(), 25, 2000)
    scene()
  })
}

// This is called for each of two users, on one server. If the test can't make an export work, it
// prints a line to add here, and a release waits for that.
fn set_up_users(name: Str) -> Customer {
  (signed_out, admin) = (joined("old-{name}"), signed_in("admin"))
  expect signed_out.post("/_calls/sign_out", "").status() == 204
  ((clerk, _), (leaver, leaver_id)) =
    (invited("clerk-{name}", :officer), invited("left-{name}", :officer))
  user = engineer(name, add_district(admin, "{name} district"))
  user.save(user.fill_in([(4, 6)], note: "The draft of {name}"))
  user.hand_in([(4, 7)], note: "The request of {name}")
  admin.send(Server.people.set_district(user.user_id, user.district_id))
  accept_from(admin, user)
  return_to(admin, user)
  user.hand_in([(4, 5)], note: "The second request of {name}")
  Customer {
    people: [user.client],
    staff: [copy admin, copy clerk],  // They may see every user's data.
    staff_only: [
      "/_calls/districts/*",
      "/_calls/groups/*",
      "/_calls/orders/* except /_calls/orders/show",
      "/_calls/people/*",
      "/_calls/review/*",
      "/_calls/sizes/*",
      "/_calls/years/* except /_calls/years/home /_calls/years/is_open",
    ],
    refused: [(signed_out, "/_calls/account/my_name"), (clerk, only_for_admins)],
    leavers: [(leaver, admin.new_call(Server.people.set_disabled(leaver_id, true)))],
  }
}
