import calls { Edit }
import server/access_test { Customer }
import server/scenarios { TestClient, anonymous }
import server/two_worlds
import ../share/load { Load }
import ./account { signed_in }
import ./fixtures { starting }
import ./main { play }
import ./people { invited }
import ./loads
import ./generator
import ./picking

// This fails if a user can see or change what's another's, or use what's only for technicians. It
// finds each export by itself. What the whole crew shares is listed.
test "each route keeps users apart" with scenarios {
  set_time_limit(5m)
  access_test.run(play, set_up_users, [
    :shared("/_calls/reset/*"),
    :shared("/_calls/loads/list"),
    :shared("/_calls/board/*"),
    :shared("/_calls/switch_off/*"),
    :shared("/_calls/generator/budget"),
  ])
}

// The test above lets a `:shared` route send anything. This one plays a scene twice, changing only
// a secret, and fails if any route then sends an outsider something different.
test "only a technician can tell what someone's email address is" with scenarios {
  set_time_limit(5m)
  two_worlds.run(play, worlds => {
    (tech, (bo, bo_id)) = (signed_in("tech"), invited("bo"))
    _ = worlds.secretly_either(
      owner: tech,
      outsiders: [bo, anonymous()],
      () => tech.post_call(Server.people.invite("Ann", "ann@example.com", :crew)),
      () => tech.post_call(Server.people.invite("Ann", "amy@example.com", :crew)),
    )
    for outsider in [bo, anonymous()] { _ = outsider.post_call(starting(tech, [bo_id])) }
  })
}

// This is called for each of two users, on one server.
fn set_up_users(name: Str) -> Customer {
  ((user, user_id), (signed_out, _), tech) =
    (invited(name), invited("old-{name}"), signed_in("tech"))
  expect signed_out.post("/_calls/sign_out", "").status() == 204
  (leaver, leaver_id) = invited("left-{name}", :technician)
  take_turns(tech, user, user_id, name)
  Customer {
    people: [user],
    staff: [copy tech],
    staff_only: [
      "/_calls/people/*",
      "/_calls/loads/* except /_calls/loads/list",
      "/_calls/generator/set_capacity",
      "/_calls/example/*",
      "/_calls/picking/proposal",
      "/_calls/picking/start",
      "/_calls/picking/call_off",
    ],
    refused: [(signed_out, "/_calls/account/my_name")],
    leavers: [(leaver, tech.new_call(Server.people.set_disabled(leaver_id, true)))],
  }
}

// The test can't work out these calls by itself, since each depends on the one before.
fn take_turns(tech: TestClient, user: TestClient, user_id: Str, name: Str) {
  lamp = Load { name: "{name}'s lamp", watts: 10, place: "Annex" }
  lamp_id = tech.send(Server.loads.add(lamp))
  _ = tech.send(Server.loads.add(Load { ..lamp, name: "{name}'s fern", needs: [lamp_id] }))
  capacity = tech.send(Server.generator.budget()).capacity
  _ = tech.send(Server.generator.set_capacity(Edit.of(capacity, 10_000)))
  tech.send(starting(tech, [user_id]))
  number = tech.send(Server.picking.proposal()).plan_number - 1
  user.send(Server.picking.pick(number, 0, lamp_id))
  user.send(Server.picking.pass(number, 1))
}
