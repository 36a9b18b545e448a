import server/access_test { Customer }
import server/scenarios { anonymous }
import server/two_worlds
import ./account { signed_in }
import ./main { play }
import ./people { invited }

// This fails if a user can see or change what's another's, or use what's only for technicians. It
// finds each export by itself. What the whole crew shares is listed.
test "each route keeps users apart" with scenarios {
  set_time_limit(5m)
  access_test.run(play, set_up_users, [
    :shared("/_calls/reset/*"),
    :shared("/_calls/loads/list"),
    :shared("/_calls/generator/budget"),
  ])
}

// The test above lets a `:shared` route send anything. This one plays a scene twice, changing only
// a secret, and fails if any route then sends an outsider something different.
test "only a technician can tell what someone's email address is" with scenarios {
  set_time_limit(5m)
  two_worlds.run(play, worlds => {
    (tech, (bo, _)) = (signed_in("tech"), invited("bo"))
    _ = worlds.secretly_either(
      owner: tech,
      outsiders: [bo, anonymous()],
      () => tech.post_call(Server.people.invite("Ann", "ann@example.com", :crew)),
      () => tech.post_call(Server.people.invite("Ann", "amy@example.com", :crew)),
    )
  })
}

// This is called for each of two users, on one server.
fn set_up_users(name: Str) -> Customer {
  ((user, _), (signed_out, _), tech) = (invited(name), invited("old-{name}"), signed_in("tech"))
  expect signed_out.post("/_calls/sign_out", "").status() == 204
  (leaver, leaver_id) = invited("left-{name}", :technician)
  Customer {
    people: [user],
    staff: [copy tech],
    staff_only: [
      "/_calls/people/*",
      "/_calls/loads/* except /_calls/loads/list",
      "/_calls/generator/set_capacity",
      "/_calls/example/*",
    ],
    refused: [(signed_out, "/_calls/account/my_name")],
    leavers: [(leaver, tech.new_call(Server.people.set_disabled(leaver_id, true)))],
  }
}
