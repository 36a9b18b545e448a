// These tests break the rules in src/rules/ on purpose. The mutations never do, so nothing else
// would notice if a rule were weakened or removed.
import ./fixtures/small_station { small_plan_after }
import ./plan { Choice, Pick, Turn }

const gym = Load { name: "Gym", watts: 900, place: "Annex" }
const all_passed: List<Choice> = [:pass, :pass, :pass]
const entered = Shortfall { watts: 10_000, technician_id: "bo", at: Moment.epoch() }

// The cinema's step takes what's on from 9,700 W to 9,400 W, and the gym's comes next.
const three_picks: List<Choice> = [:pick("Sauna"), :pick("Gym"), :pick("Cinema")]

// Returns the rule that an edit breaks, or "". It starts from the small station and one plan, in
// which Ann, Bo and Cy have made these `choices`.
fn broken_rule(user_id: Str, role: Role, choices: [Choice], make_edit: fn(edit State)) -> Text {
  rule_broken_from(station_with(small_plan_after(choices)), user_id, role, make_edit)
}

fn rule_broken_from(before: State, user_id: Str, role: Role, make_edit: fn(edit State)) -> Text {
  var after = copy before, tx = saved_state.fake_tx(user_id, Moment.epoch(), role.rank())
  make_edit(edit after)
  saved_state.run_rules(before, after, edit tx)
  if tx.broken_rule is some(rule) { "{rule.text()}" } else { "" }
}

fn station_with(plan: Plan) -> State {
  var db = State { capacity: plan.capacity }
  for id, load in plan.loads { db.loads.insert(id, load) }
  db.plans.insert(1, plan)
  db
}

fn rule_against_saving(user_id: Str, role: Role, choices: [Choice], plan: Plan) -> Text {
  broken_rule(user_id, role, choices, db => db.plans.put(1, plan))
}

// ## People

test "only a technician can set someone else's name" {
  expect broken_rule("ann", :crew, [], db => db.names.put("ann", "Ann")) == ""
  expect broken_rule("bo", :technician, [], db => db.names.put("ann", "Ann")) == ""
  expect broken_rule("bo", :crew, [], db => db.names.put("ann", "Ann")).contains("else's name")
}

test "two people can't take the same name" {
  rule = broken_rule("bo", :technician, [], db => {
    db.names.put("ann", "Ann")
    db.names.put("bo", " ANN")
  })

  expect rule.contains("same name")
}

test "only its owner can change a shortlist" {
  anns = Private("ann", Shortlist {})
  expect broken_rule("ann", :crew, [], db => db.shortlists.put("ann", anns)) == ""
  expect broken_rule("bo", :technician, [], db => db.shortlists.put("ann", anns)).contains("owner")
}

// ## The station

test "only a technician can change the station, and not during a picking" {
  expect broken_rule("ann", :technician, all_passed, db => db.loads.put("1", gym)) == ""
  expect broken_rule("ann", :crew, all_passed, db => db.loads.put("1", gym)).contains("technician")
  expect broken_rule("ann", :crew, all_passed, db => { db.capacity = 1 }).contains("technician")
  expect broken_rule("ann", :technician, [], db => db.loads.put("1", gym)).contains("during")
  expect broken_rule("ann", :technician, [], db => { db.capacity = 1 }).contains("during")
}

test "two loads can't share a breaker" {
  on_saunas = Load { ..gym, breaker: "a2" }
  rule = broken_rule("bo", :technician, all_passed, db => db.loads.put(each("Gym", "1"), on_saunas))
  expect rule.contains("share a breaker")
  elsewhere = Load { ..on_saunas, place: "Galley" }
  expect broken_rule("bo", :technician, all_passed, db => db.loads.put("Gym", elsewhere)) == ""
}

test "the capacity can't be cleared" {
  expect broken_rule("bo", :technician, all_passed, db => { db.capacity = none })
    .contains("cleared")
}

test "a station can have 300 loads, but no more" {
  (count, expected) = each((300, ""), (301, "a station has no more loads than the limit"))
  rule = broken_rule("bo", :technician, all_passed, db => {
    for number in db.loads.size()..count { db.loads.put("{number}", gym) }
  })

  expect rule == expected
}

test "a load needs only loads that are listed" {
  needy = Load { ..gym, needs: ["gone"] }
  expect broken_rule("bo", :technician, all_passed, db => db.loads.put("1", needy))
    .contains("listed")
  expect broken_rule("bo", :technician, all_passed, db => db.loads.remove("Melter"))
    .contains("listed")
  expect broken_rule("bo", :technician, all_passed, db => db.loads.remove("Sauna")) == ""
}

// ## Shortfalls

test "only a technician can enter a shortfall, in their own name, now and within the capacity" {
  expect broken_rule("bo", :technician, all_passed, db => { db.shortfall = entered }) == ""
  expect broken_rule("bo", :crew, all_passed, db => { db.shortfall = entered })
    .contains("enter or end")
  for forged in [
    Shortfall { ..entered, watts: 10_001 },
    Shortfall { ..entered, technician_id: "ann" },
    Shortfall { ..entered, at: Moment.epoch() + 1s },
  ] {
    expect broken_rule("bo", :technician, all_passed, db => { db.shortfall = forged })
      .contains("who entered it")
  }
}

test "a shortfall can't change a plan" {
  rule = broken_rule("bo", :technician, [], db => {
    db.shortfall = entered
    db.plans.put(1, Plan { ..small_plan_after([]), status: :called_off(Moment.epoch()) })
  })

  expect rule == "a shortfall never changes a plan"
}

// ## Plans

test "only the person whose turn it is can take it, or switch anything on" {
  picked = small_plan_after([:pick("Gym")])
  expect rule_against_saving("ann", :crew, [], picked) == ""
  expect rule_against_saving("bo", each(:crew, :technician), [], picked).contains("whose turn")
  expect rule_against_saving("ann", :crew, [], Plan { ..picked, turns: [] }).contains("whose turn")
}

test "one change can't take two turns" {
  both_taken = small_plan_after([:pick("Gym"), :pass, :pass, :pass])
  expect rule_against_saving("cy", :crew, [:pick("Gym"), :pass], both_taken).contains("two turns")
}

test "the past can't be changed, even by a technician" {
  rewritten = small_plan_after([:pick("Cinema"), :pass])
  expect rule_against_saving("bo", :technician, [:pick("Gym")], rewritten).contains("never changed")
  enlarged = Plan { ..small_plan_after([]), capacity: 20_000 }
  expect rule_against_saving("bo", :technician, [], enlarged).contains("never changed")
  reopened = Plan { ..small_plan_after(all_passed), status: :picking }
  expect rule_against_saving("bo", :technician, all_passed, reopened).contains("never changed")
  expect broken_rule("bo", :technician, [], db => db.plans.remove(1)).contains("never changed")
}

test "only a technician starts or calls off a picking, and one at a time" {
  fresh = small_plan_after([])
  expect broken_rule("bo", :technician, all_passed, db => db.plans.put(2, fresh)) == ""
  expect broken_rule("bo", :crew, all_passed, db => db.plans.put(2, fresh)).contains("can start")
  expect broken_rule("bo", :technician, [], db => db.plans.put(2, fresh)).contains("at a time")

  ended = Plan { ..fresh, status: each(:called_off(Moment.epoch()), :agreed(Moment.epoch())) }
  expect rule_against_saving("ann", :crew, [], ended).contains("call off")
}

test "a turn can't drop an earlier pick" {
  honest = small_plan_after([:pick("Gym"), :pick("Cinema")])
  expect rule_against_saving("bo", :crew, [:pick("Gym")], honest) == ""
  without_gym = Plan { ..honest, powered: small_plan_after([:pick("Cinema")]).powered }
  expect rule_against_saving("bo", :crew, [:pick("Gym")], without_gym).contains("taken away")
}

// Ann's first turn records `choice` and `recorded`, and really switches on `added`.
fn rule_against_turn(choice: Choice, added: [Text], recorded: [Text]) -> Text {
  fresh = small_plan_after([])
  turn = Turn { person_id: "ann", choice, added: Set.of(recorded), at: Moment.epoch() }
  taken = Plan { ..fresh, powered: fresh.powered.union(Set.of(added)), turns: [turn] }
  rule_against_saving("ann", :crew, [], taken)
}

test "a turn switches on just what was chosen, and records it" {
  expect rule_against_turn(:pick("Gym"), ["Gym"], ["Gym"]) == ""
  for rule in [
    rule_against_turn(:pass, ["Gym"], ["Gym"]),
    rule_against_turn(:pick("Gym"), [], []),
    rule_against_turn(:pick("Gym"), ["Cinema"], ["Cinema"]),
    rule_against_turn(:pick("Gym"), ["Gym", "Cinema"], ["Gym", "Cinema"]),
    rule_against_turn(:pick("Gym"), ["Gym"], ["Gym", "Heating"]),
    rule_against_turn(:pick("Melter"), ["Melter"], ["Melter"]),
  ] {
    expect rule.contains("just the comfort that it records")
  }
}

fn rule_against_starting(plan: Plan) -> Text {
  broken_rule("tech", :technician, all_passed, db => db.plans.put(2, plan))
}

test "a plan starts from the station as it is, with each person once" {
  fresh = small_plan_after([])
  expect rule_against_starting(fresh) == ""
  for rigged in [
    Plan { ..fresh, capacity: 20_000 },
    Plan { ..fresh, loads: fresh.loads.filter((id, _) => id != "Sauna") },
    Plan { ..fresh, powered: fresh.powered_with("Gym") },
  ] {
    expect rule_against_starting(rigged).contains("the station's loads")
  }

  expect rule_against_starting(Plan { ..fresh, crew: ["ann", "bo", "ann"] }).contains("twice")
}

test "a plan can't be agreed early, even by a technician, or go on too long" {
  cut_short = Plan { ..small_plan_after([:pick("Gym")]), status: :agreed(Moment.epoch()) }
  expect rule_against_saving("ann", :crew, [], cut_short).contains("agreed just when")
  expect rule_against_saving("bo", :technician, [:pick("Gym")], cut_short)
    .contains("agreed just when")
  drawn_out = Plan { ..small_plan_after(all_passed), status: :picking }
  expect rule_against_saving("cy", :crew, [:pass, :pass], drawn_out).contains("agreed just when")
}

test "only the newest plan can be unfinished" {
  var saved = State {}
  saved.plans.insert(1, small_plan_after(all_passed))
  saved.plans.insert(2, small_plan_after([]))
  expect plan_rules.have_older_plans_ended(saved)
  saved.plans.insert(3, small_plan_after(all_passed))
  expect not plan_rules.have_older_plans_ended(saved)
}

// ## Offers

// Starts from a shortfall in which Ann has offered the sauna.
fn rule_against_offering(user_id: Str, make_edit: fn(edit State)) -> Text {
  var before = station_with(small_plan_after(three_picks))
  before.shortfall = entered
  before.offered = [Pick { person_id: "ann", load_id: "Sauna" }]
  rule_broken_from(before, user_id, :technician, make_edit)
}

test "even a technician can't make or take back an offer for someone else" {
  not_theirs = "only whoever made a pick can offer it or take it back"
  bos = Pick { person_id: "bo", load_id: "Gym" }
  expect rule_against_offering("bo", db => db.offered.push(bos)) == ""
  expect rule_against_offering("ann", db => db.offered.push(bos)) == not_theirs
  expect rule_against_offering("ann", db => db.offered.clear()) == ""
  expect rule_against_offering("bo", db => db.offered.clear()) == not_theirs
  expect rule_against_offering("bo", db => { db.shortfall = none }) == ""
}

// `add_to_change` ends such an offer before the rules run, so this tries the rule's own test.
test "an offer can't outlast its shortfall or its list" {
  var before = station_with(small_plan_after(three_picks))
  before.shortfall = entered
  var after = copy before
  after.plans.put(2, small_plan_after([]))
  expect not step_offers.do_offers_end(before, after)
  if each(true, false) {
    after.shortfall = none
  } else {
    after.plans.put(2, small_plan_after(all_passed))
  }

  expect step_offers.do_offers_end(before, after)
}

// ## Ticks

test "nobody can tick a load off in someone else's name" {
  tick = Tick { person_id: "ann", at: Moment.epoch() }
  expect broken_rule("ann", :crew, all_passed, db => db.ticks.put((1, "Gym"), tick)) == ""
  expect broken_rule("bo", :crew, all_passed, db => db.ticks.put((1, "Gym"), tick)).contains("tick")
}

test "a tick can't be given another time" {
  tick = Tick { person_id: "ann", at: Moment.epoch() + each(-1s, 1s) }
  expect broken_rule("ann", :crew, all_passed, db => db.ticks.put((1, "Gym"), tick))
    .contains("dated")
}

test "a load can't move and keep its tick" {
  (place, breaker, expected) = each(
    ("annex", " a1", ""),
    ("Annex", "A7", "a tick ends when its load moves"),
    ("Shed", "A1", "a tick ends when its load moves"),
  )

  rule = broken_rule("ann", :technician, all_passed, db => {
    db.ticks.put((1, "Gym"), Tick { person_id: "ann", at: Moment.epoch() })
    db.loads.put("Gym", Load { ..gym, place, breaker })
  })

  expect rule == expected
}

test "only a load on an agreed list can be ticked off" {
  tick = Tick { person_id: "ann", at: Moment.epoch() }
  key = each((1, "Heating"), (1, "Fuel pump"), (1, "Pool"), (2, "Gym"))
  expect broken_rule("ann", :crew, all_passed, db => db.ticks.put(key, tick))
    .contains("agreed list")
  expect broken_rule("ann", :crew, [], db => db.ticks.put((1, "Gym"), tick)).contains("agreed list")
}

test "a step's load can only be ticked while it's due" {
  (name, expected) =
    each(("Cinema", ""), ("Gym", "only a load on an agreed list can be ticked off"))
  rule = broken_rule("bo", :technician, three_picks, db => {
    db.shortfall = Shortfall { ..entered, watts: 9_400 }
    db.ticks.put((1, name), Tick { person_id: "bo", at: Moment.epoch() })
  })

  expect rule == expected
}

// `add_to_change` ends such a tick before the rules run, so this tries the rule's own test.
test "a step's load can't keep its tick once it isn't due" {
  var db = station_with(small_plan_after(three_picks))
  db.shortfall = Shortfall { ..entered, watts: 9_400 }
  for name in ["Cinema", "Coffee"] {
    db.ticks.put((1, name), Tick { person_id: "bo", at: Moment.epoch() })
  }

  expect due_ticks.lapsed(db).is_empty()
  db.shortfall = each(none, some(entered))
  expect due_ticks.lapsed(db) == [(1, "Cinema")]
}
