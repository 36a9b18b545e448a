import ./fixtures/small_station { new_small_plan, small_plan_after }

const now = Moment.epoch()

test "the first pick to need a load pays for it, and later ones don't" {
  expect small_plan_after([]).spare_watts() == 5_500
  expect small_plan_after([:pick("Coffee")]).spare_watts() == 2_800
  expect small_plan_after([:pick("Coffee"), :pick("Greenhouse")]).spare_watts() == 1_300
  expect small_plan_after([:pick("Gym")]).spare_watts() == 4_600
}

test "a pick may use the last watt, but no more" {
  expect small_plan_after([:pick("Greenhouse")], capacity: 7_500).spare_watts() == 0
  expect small_plan_after([:pick("Greenhouse")], capacity: 7_499) fails e
    and e.message == "Greenhouse needs 1 W more than is spare."
}

test "only a comfort that isn't on yet can be picked" {
  expect small_plan_after([:pick("Gym"), :pick("Gym")]) fails e
    and e.message == "Gym is already staying on."
  expect small_plan_after([:pick("Melter")]) fails e
    and e.message == "Only a comfort can be picked."
  expect small_plan_after([:pick("Pool")]) fails e and e.message == "That load isn't in this plan."
}

test "a plan needs room for the essentials, and is agreed at once if nothing else fits" {
  expect new_small_plan(4_499) fails e and e.message.contains("need 1 W more")
  expect new_small_plan(each(4_500, 4_799)).status is :agreed(_)
  expect new_small_plan(4_800).status is :picking
}

test "the picking ends when no comfort that's left would fit" {
  expect small_plan_after([:pick("Sauna"), :pick("Gym")]).status is :picking
  expect small_plan_after([:pick("Sauna"), :pick("Gym"), :pick("Cinema")]).status is :agreed(_)
}

test "the picking ends when everyone has passed, and not just after three passes" {
  // Bo picks, Cy passes twice and Bo passes, so Ann hasn't had her say.
  expect small_plan_after([:pass, :pick("Gym"), :pass, :pass, :pass]).is_turn_of("ann")
  expect small_plan_after([:pass, :pick("Gym"), :pass, :pass, :pass, :pass]).status is :agreed(_)
  expect small_plan_after([:pass, :pass, :pass, :pass]) fails e
    and e.message == "The picking has ended."
}

test "someone with two turns in a row can't take the first one twice" {
  var plan = small_plan_after([:pick("Gym"), :pass, :pass])
  expect plan.is_turn_of("cy")
  expect plan.take_turn("cy", 2, :pass, now) fails e
    and e.message == "That turn has already been taken."
  expect plan.take_turn("bo", 3, :pass, now) fails e and e.message == "It isn't your turn."
}
