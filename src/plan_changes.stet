// How saved plans may change, for `State.rules`. In each closure, `old_plan` is none for a plan
// that's being added, and `new_plan` for one that's being removed.
import ./plan { Plan }
import ./state { State }
import ./wiring

// Whether nothing was picked or passed, except by `user_id` on their own turn.
pub fn are_in_turn(before: State, after: State, user_id: Str) -> Bool {
  after.plans.all_changes(before.plans, (_, old_plan, new_plan) => {
    now = new_plan else return true
    was = old_plan else return now.turns.is_empty()
    if now.turns.size <= was.turns.size { return now.powered == was.powered }
    was.is_turn_of(user_id) and now.turns[was.turns.size].person_id == user_id
  })
}

pub fn take_one_turn_at_most(before: State, after: State) -> Bool {
  after.plans.all_changes(before.plans, (_, old_plan, new_plan) => {
    (new_plan?.turns.size else 0) <= (old_plan?.turns.size else 0) + 1
  })
}

pub fn keep_the_past(before: State, after: State) -> Bool {
  after.plans.all_changes(before.plans, (_, old_plan, new_plan) => {
    was = old_plan else return true
    now = new_plan else return false
    if was.status is :picking { continues(was, now) } else { now == was }
  })
}

// Whether the plan has the same terms, and begins with the same turns.
fn continues(was: Plan, now: Plan) -> Bool {
  now.capacity == was.capacity
    and now.loads == was.loads
    and now.crew == was.crew
    and now.start == was.start
    and now.turns.size >= was.turns.size
    and now.turns[..was.turns.size] == was.turns
}

// Whether no picking was started, or was ended by anything but a turn.
pub fn are_only_turns(before: State, after: State) -> Bool {
  after.plans.all_changes(before.plans, (_, old_plan, new_plan) => {
    was = old_plan else return false
    now = new_plan else return false
    now.status == was.status or (now.status is :agreed(_) and now.turns.size > was.turns.size)
  })
}

pub fn start_one_at_a_time(before: State, after: State) -> Bool {
  after.plans.all_changes(before.plans, (number, old_plan, _) => {
    old_plan is not none or (number == before.plans.size() + 1 and not before.is_picking())
  })
}

pub fn switch_nothing_off(before: State, after: State) -> Bool {
  after.plans.all_changes(before.plans, (_, old_plan, new_plan) => {
    (some(was), some(now)) = (old_plan, new_plan) else return true
    now.powered.has_all(was.powered)
  })
}

pub fn follow_each_choice(before: State, after: State) -> Bool {
  after.plans.all_changes(before.plans, (_, old_plan, new_plan) => {
    (some(was), some(now)) = (old_plan, new_plan) else return true
    turn = now.turns.get(was.turns.size) else return true
    is_as_chosen = match turn.choice {
      :pass => now.powered == was.powered
      :pick(id) => was.is_on_offer(id) and now.powered == was.powered_with(id)
    }

    is_as_chosen and turn.added == now.powered.difference(was.powered)
  })
}

pub fn start_from_the_station(before: State, after: State) -> Bool {
  all_new_plans(before, after, plan => {
    plan.capacity == after.capacity
      and plan.loads == after.current_loads()
      and plan.powered == wiring.essentials(plan.loads)
  })
}

pub fn seat_each_person_once(before: State, after: State) -> Bool {
  all_new_plans(before, after, plan => Set.of(plan.crew).size == plan.crew.size)
}

fn all_new_plans(before: State, after: State, rule: fn(Plan) -> Bool) -> Bool {
  after.plans.all_changes(before.plans, (_, old_plan, new_plan) => {
    if old_plan is none and new_plan is some(plan) { rule(plan) } else { true }
  })
}

pub fn end_when_due(before: State, after: State) -> Bool {
  after.plans.all_changes(before.plans, (_, _, new_plan) => {
    plan = new_plan else return true
    plan.status is :called_off(_) or (plan.status is :agreed(_)) == plan.is_due_to_end()
  })
}
