// These tests break each rule in `State.rules` on purpose. The mutations never do, so nothing else
// would notice if a rule were weakened or removed.
import ./plan { Choice, plan_after }

const gym = Load { name: "Gym", watts: 900, place: "Annex" }
const all_passed: List<Choice> = [:pass, :pass, :pass]

// Returns the rule that an edit breaks, or "". It starts from a State with one plan, in which Ann,
// Bo and Cy have made these `choices`.
fn broken_rule(user_id: Str, role: Role, choices: [Choice], make_edit: fn(edit State)) -> Text {
  var before = State {}
  before.plans.insert(1, plan_after(choices))
  var after = copy before, tx = saved_state.fake_tx(user_id, Moment.epoch(), role.rank())
  make_edit(edit after)
  saved_state.run_rules(before, after, edit tx)
  if tx.broken_rule is some(rule) { "{rule.text()}" } else { "" }
}

fn rule_against_saving(user_id: Str, role: Role, choices: [Choice], plan: Plan) -> Text {
  broken_rule(user_id, role, choices, db => db.plans.put(1, plan))
}

test "only a technician can set someone else's name" {
  expect broken_rule("ann", :crew, [], db => db.names.put("ann", "Ann")) == ""
  expect broken_rule("bo", :technician, [], db => db.names.put("ann", "Ann")) == ""
  expect broken_rule("bo", :crew, [], db => db.names.put("ann", "Ann")).contains("else's name")
}

test "only a technician can change the station, and not during a picking" {
  expect broken_rule("ann", :technician, all_passed, db => db.loads.put("1", gym)) == ""
  expect broken_rule("ann", :crew, all_passed, db => db.loads.put("1", gym)).contains("technician")
  expect broken_rule("ann", :crew, all_passed, db => { db.capacity = 1 }).contains("technician")
  expect broken_rule("ann", :technician, [], db => db.loads.put("1", gym)).contains("during")
  expect broken_rule("ann", :technician, [], db => { db.capacity = 1 }).contains("during")
}

test "only the person whose turn it is can take it, or switch anything on" {
  picked = plan_after([:pick("Gym")])
  expect rule_against_saving("ann", :crew, [], picked) == ""
  expect rule_against_saving("bo", each(:crew, :technician), [], picked).contains("whose turn")
  expect rule_against_saving("ann", :crew, [], Plan { ..picked, turns: [] }).contains("whose turn")
}

test "one change can't take two turns" {
  both_taken = plan_after([:pick("Gym"), :pass, :pass, :pass])
  expect rule_against_saving("cy", :crew, [:pick("Gym"), :pass], both_taken).contains("two turns")
}

test "the past can't be changed, even by a technician" {
  rewritten = plan_after([:pick("Cinema"), :pass])
  expect rule_against_saving("bo", :technician, [:pick("Gym")], rewritten).contains("never changed")
  enlarged = Plan { ..plan_after([]), capacity: 20_000 }
  expect rule_against_saving("bo", :technician, [], enlarged).contains("never changed")
  reopened = Plan { ..plan_after(all_passed), status: :picking }
  expect rule_against_saving("bo", :technician, all_passed, reopened).contains("never changed")
  expect broken_rule("bo", :technician, [], db => db.plans.remove(1)).contains("never changed")
}

test "only a technician starts or calls off a picking, and one at a time" {
  fresh = plan_after([])
  expect broken_rule("bo", :technician, all_passed, db => db.plans.put(2, fresh)) == ""
  expect broken_rule("bo", :crew, all_passed, db => db.plans.put(2, fresh)).contains("can start")
  expect broken_rule("bo", :technician, [], db => db.plans.put(2, fresh)).contains("at a time")

  ended = Plan { ..fresh, status: each(:called_off(Moment.epoch()), :agreed(Moment.epoch())) }
  expect rule_against_saving("ann", :crew, [], ended).contains("call off")
}

test "nobody can tick a load off in someone else's name" {
  tick = Tick { person_id: "ann", at: Moment.epoch() }
  expect broken_rule("ann", :crew, all_passed, db => db.ticks.put((1, "Gym"), tick)) == ""
  expect broken_rule("bo", :crew, all_passed, db => db.ticks.put((1, "Gym"), tick)).contains("tick")
}

test "only its owner can change a shortlist" {
  anns = Private("ann", Shortlist {})
  expect broken_rule("ann", :crew, [], db => db.shortlists.put("ann", anns)) == ""
  expect broken_rule("bo", :technician, [], db => db.shortlists.put("ann", anns)).contains("owner")
}

test "a load needs only loads that are listed" {
  needy = Load { ..gym, needs: ["gone"] }
  expect broken_rule("bo", :technician, all_passed, db => db.loads.put("1", needy))
    .contains("listed")
}
