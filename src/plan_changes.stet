// How saved plans may change, for `State.rules`. In each closure, `old_plan` is none for a plan
// that's being added, and `new_plan` for one that's being removed.
import ./plan { Plan }
import ./state { State }

// Whether nothing was picked or passed, except by `user_id` on their own turn.
pub fn are_in_turn(before: State, after: State, user_id: Str) -> Bool {
  after.plans.all_changes(before.plans, (_, old_plan, new_plan) => {
    now = new_plan else return true
    was = old_plan else return now.turns.is_empty()
    if now.turns.size <= was.turns.size { return now.powered == was.powered }
    was.is_turn_of(user_id) and now.turns[was.turns.size].person_id == user_id
  })
}

pub fn take_one_turn_at_most(before: State, after: State) -> Bool {
  after.plans.all_changes(before.plans, (_, old_plan, new_plan) => {
    (new_plan?.turns.size else 0) <= (old_plan?.turns.size else 0) + 1
  })
}

pub fn keep_the_past(before: State, after: State) -> Bool {
  after.plans.all_changes(before.plans, (_, old_plan, new_plan) => {
    was = old_plan else return true
    now = new_plan else return false
    if was.status is :picking { continues(was, now) } else { now == was }
  })
}

// Whether the plan has the same terms, and begins with the same turns.
fn continues(was: Plan, now: Plan) -> Bool {
  now.capacity == was.capacity
    and now.loads == was.loads
    and now.crew == was.crew
    and now.start == was.start
    and now.turns.size >= was.turns.size
    and now.turns[..was.turns.size] == was.turns
}

// Whether no picking was started, or was ended by anything but a turn.
pub fn are_only_turns(before: State, after: State) -> Bool {
  after.plans.all_changes(before.plans, (_, old_plan, new_plan) => {
    was = old_plan else return false
    now = new_plan else return false
    now.status == was.status or (now.status is :agreed(_) and now.turns.size > was.turns.size)
  })
}

pub fn start_one_at_a_time(before: State, after: State) -> Bool {
  after.plans.all_changes(before.plans, (number, old_plan, _) => {
    old_plan is not none or (number == before.plans.size() + 1 and not before.is_picking())
  })
}
