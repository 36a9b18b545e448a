import calls { Edit, Seen }
import server/access_test { Customer }
import server/scenarios { TestClient, anonymous }
import server/two_worlds
import ../share/load { Load }
import ./account { signed_in }
import ./example
import ./fixtures/requests { enter_shortfall, load_named, set_capacity, starting }
import ./fixtures/small_station { agree_small_plan }
import ./loads
import ./main { play }
import ./people { invited }
import ./picking
import ./shortlist
import ./step_offers
import ./ticks

// This fails if a user can see or change what's another's, or use what's only for technicians. It
// finds each export by itself. What the whole crew shares is listed.
test "each route keeps users apart" with scenarios {
  set_time_limit(5m)
  access_test.run(play, set_up_users, [
    :shared("/_calls/reset/*"),
    :shared("/_calls/loads/list"),
    :shared("/_calls/board/*"),
    :shared("/_calls/history/*"),
    :shared("/_calls/switch_off/*"),
    :shared("/_calls/ticks/*"),
    :shared("/_calls/shortfall/current"),
    :shared_input("/_calls/shortlist/set", "load_id"),
    :shared("/_calls/generator/budget"),
  ])
}

// The test above lets a `:shared` route send anything. This one plays a scene twice, changing only
// a secret, and fails if any route then sends an outsider something different.
test "only a technician can tell what someone's email address is" with scenarios {
  set_time_limit(5m)
  two_worlds.run(play, worlds => {
    (tech, _, bo, _) = agree_small_plan()
    _ = worlds.secretly_either(
      owner: tech,
      outsiders: [bo, anonymous()],
      () => tech.post_call(Server.people.invite("Di", "di@example.com", :crew)),
      () => tech.post_call(Server.people.invite("Di", "de@example.com", :crew)),
    )
    for outsider in [bo, anonymous()] { try_calls_about_plans(outsider, tech) }
  })
}

test "nobody else can tell what's on someone's shortlist" with scenarios {
  set_time_limit(5m)
  two_worlds.run(play, worlds => {
    (tech, ann, bo, _) = agree_small_plan()
    (gym, sauna) = (load_named(ann, "Gym").id, load_named(ann, "Sauna").id)
    _ = worlds.secretly_either(
      owner: ann,
      outsiders: [tech, bo],
      () => ann.post_call(Server.shortlist.set(gym, true)),
      () => ann.post_call(Server.shortlist.set(sauna, true)),
    )

    try_calls_about_shortlists(bo, tech)
  })
}

// A count of stars would get past the test above, whose two worlds each have one.
test "nobody else can tell whether someone has a shortlist" with scenarios {
  set_time_limit(5m)
  two_worlds.run(play, worlds => {
    (tech, ann, bo, _) = agree_small_plan()
    gym = load_named(ann, "Gym").id
    _ = worlds.secretly(
      owner: ann,
      outsiders: [tech, bo],
      () => ann.post_call(Server.shortlist.set(gym, true)),
    )
    try_calls_about_shortlists(bo, tech)
  })
}

// This removes each load, starred or not, which also lets the example be loaded.
fn try_calls_about_shortlists(bo: TestClient, tech: TestClient) {
  for outsider in [bo, tech] { try_calls_about_plans(outsider, tech) }
  _ = tech.post_call(Server.picking.call_off(2))
  for listed in reverse tech.send(Server.loads.list()) {
    _ = tech.post_call(Server.loads.remove(Seen.of(listed)))
  }

  _ = tech.post_call(Server.example.load_station())
}

// These calls' arguments have to agree with what's saved, so two_worlds can't make them up.
fn try_calls_about_plans(outsider: TestClient, tech: TestClient) {
  coffee = load_named(tech, "Coffee")
  _ = outsider.post_call(Server.example.load_station())
  _ = outsider.post_call(Server.loads.update(coffee.id, Edit.of(coffee.load, coffee.load)))
  _ = outsider.post_call(Server.ticks.set(coffee.id, 1, true))
  _ = outsider.post_call(Server.ticks.clear(1, Seen.of(tech.send(Server.ticks.list()))))
  _ = outsider.post_call(starting(tech, [people.id_of(tech, "Bo")]))
  _ = outsider.post_call(Server.picking.pick(2, 0, coffee.id))
  _ = outsider.post_call(Server.picking.pass(2, 1))
}

// This is called for each of two users, on one server.
fn set_up_users(name: Str) -> Customer {
  ((user, user_id), (signed_out, _), tech) =
    (invited(name), invited("old-{name}"), signed_in("tech"))
  expect signed_out.post("/_calls/sign_out", "").status() == 204
  (leaver, leaver_id) = invited("left-{name}", :technician)
  agree_and_follow_a_plan(tech, user, user_id, name)
  Customer {
    people: [user],
    staff: [copy tech],
    staff_only: [
      "/_calls/people/*",
      "/_calls/loads/* except /_calls/loads/list",
      "/_calls/generator/set_capacity",
      "/_calls/shortfall/* except /_calls/shortfall/current",
      "/_calls/example/*",
      "/_calls/picking/proposal",
      "/_calls/picking/start",
      "/_calls/picking/call_off",
    ],
    refused: [(signed_out, "/_calls/account/my_name")],
    leavers: [(leaver, tech.new_call(Server.people.set_disabled(leaver_id, true)))],
  }
}

// The test can't work out these calls by itself, since each depends on the one before.
fn agree_and_follow_a_plan(tech: TestClient, user: TestClient, user_id: Str, name: Str) {
  lamp = Load { name: "{name}'s lamp", watts: 10, place: "Annex" }
  lamp_id = tech.send(Server.loads.add(lamp))
  fern_id = tech.send(Server.loads.add(Load { ..lamp, name: "{name}'s fern", needs: [lamp_id] }))
  set_capacity(tech, 10_000)
  tech.send(starting(tech, [user_id]))
  number = tech.send(Server.picking.proposal()).plan_number - 1
  user.send(Server.shortlist.set(fern_id, true))
  user.send(Server.picking.pick(number, 0, lamp_id))
  user.send(Server.picking.pass(number, 1))
  user.send(Server.ticks.clear(number, Seen.of([])))
  user.send(Server.ticks.set(fern_id, number, true))
  enter_shortfall(tech, 10_000)
  user.send(Server.step_offers.take_back(number, lamp_id))
  user.send(Server.step_offers.offer(number, lamp_id))
}
