// How saved plans may change. The rules about power are the `where` on Plan.
import server/saved_state { Checks, Tx }
import ../access
import ../plan { Plan }
import ../state { State }
import ../wiring

pub fn check(before: State, after: State, edit tx: Tx) {
  kept_turns = tx.keeps_rule(
    "only the person whose turn it is can pick or pass",
    are_in_turn(before, after, tx.user_id),
  )
  proved require kept_turns

  kept_one_turn =
    tx.keeps_rule("one press never takes two turns", take_one_turn_at_most(before, after))
  proved require kept_one_turn

  kept_past = tx.keeps_rule(
    "a plan's terms, turns and outcome are never changed",
    keep_the_past(before, after),
  )
  proved require kept_past

  kept_starts = tx.keeps_rule(
    "only a technician can start or call off a picking",
    access.is_technicians_change(tx) or are_only_turns(before, after),
  )
  proved require kept_starts

  kept_one_picking =
    tx.keeps_rule("there's only one picking at a time", start_one_at_a_time(before, after))
  proved require kept_one_picking

  kept_picks =
    tx.keeps_rule("what a plan has kept on is never taken away", switch_nothing_off(before, after))
  proved require kept_picks

  kept_choices = tx.keeps_rule(
    "a turn switches on just the comfort that it records, and what that needs",
    follow_each_choice(before, after),
  )
  proved require kept_choices

  kept_terms = tx.keeps_rule(
    "a plan starts with the station's loads and capacity, and only the essentials on",
    start_from_the_station(before, after),
  )
  proved require kept_terms

  kept_seats = tx.keeps_rule("nobody is in the order twice", seat_each_person_once(before, after))
  proved require kept_seats

  kept_ending = tx.keeps_rule(
    "a plan is agreed just when nothing else fits or everyone has passed",
    end_when_due(before, after),
  )
  proved require kept_ending

  // Only the newest plan is ever unfinished. This is just proved, since a test would walk all the
  // plans. The `if` leaves out state.tests, which breaks rules on purpose. Nothing else can skip a
  // proof, since package.stet forbids it.
  if not tx.skips_proof {
    proved require if before.is_valid() { after.is_valid() }
  }
}

pub fn check_rows(before: State, after: State, edit checks: Checks) {
  // This walks the plans only at a start, where `before` is empty. `check` covers each change.
  checks.guard_rule(
    "only the newest plan can be unfinished",
    before.plans.size() > 0 or have_older_plans_ended(after),
  )
}

pub fn have_older_plans_ended(db: State) -> Bool {
  claim if result { db.is_valid() }

  for row in db.plans.all() {
    if row.value().status is :picking and row.key() != db.plans.size() { return false }
  }

  true
}

// ## The conditions
// In each closure, `old_plan` is none for a plan that's being added, and `new_plan` for one that's
// being removed.

// Whether nothing was picked or passed, except by `user_id` on their own turn.
fn are_in_turn(before: State, after: State, user_id: Str) -> Bool {
  after.plans.all_changes(before.plans, (_, old_plan, new_plan) => {
    now = new_plan else return true
    was = old_plan else return now.turns.is_empty()
    if now.turns.size <= was.turns.size { return now.powered == was.powered }
    was.is_turn_of(user_id) and now.turns[was.turns.size].person_id == user_id
  })
}

fn take_one_turn_at_most(before: State, after: State) -> Bool {
  after.plans.all_changes(before.plans, (_, old_plan, new_plan) => {
    (new_plan?.turns.size else 0) <= (old_plan?.turns.size else 0) + 1
  })
}

fn keep_the_past(before: State, after: State) -> Bool {
  after.plans.all_changes(before.plans, (_, old_plan, new_plan) => {
    was = old_plan else return true
    now = new_plan else return false
    if was.status is :picking { continues(was, now) } else { now == was }
  })
}

// Whether the plan has the same terms, and begins with the same turns.
fn continues(was: Plan, now: Plan) -> Bool {
  now.capacity == was.capacity
    and now.loads == was.loads
    and now.crew == was.crew
    and now.start == was.start
    and now.turns.size >= was.turns.size
    and now.turns[..was.turns.size] == was.turns
}

// Whether no picking was started, or was ended by anything but a turn.
fn are_only_turns(before: State, after: State) -> Bool {
  after.plans.all_changes(before.plans, (_, old_plan, new_plan) => {
    was = old_plan else return false
    now = new_plan else return false
    now.status == was.status or (now.status is :agreed(_) and now.turns.size > was.turns.size)
  })
}

fn start_one_at_a_time(before: State, after: State) -> Bool {
  after.plans.all_changes(before.plans, (number, old_plan, _) => {
    old_plan is not none or (number == before.plans.size() + 1 and not before.is_picking())
  })
}

fn switch_nothing_off(before: State, after: State) -> Bool {
  after.plans.all_changes(before.plans, (_, old_plan, new_plan) => {
    (some(was), some(now)) = (old_plan, new_plan) else return true
    now.powered.has_all(was.powered)
  })
}

fn follow_each_choice(before: State, after: State) -> Bool {
  after.plans.all_changes(before.plans, (_, old_plan, new_plan) => {
    (some(was), some(now)) = (old_plan, new_plan) else return true
    turn = now.turns.get(was.turns.size) else return true
    is_as_chosen = match turn.choice {
      :pass => now.powered == was.powered
      :pick(id) => was.is_left_to_pick(id) and now.powered == was.powered_with(id)
    }

    is_as_chosen and turn.added == now.powered.difference(was.powered)
  })
}

fn start_from_the_station(before: State, after: State) -> Bool {
  all_new_plans(before, after, plan => {
    plan.capacity == after.capacity
      and plan.loads == after.current_loads()
      and plan.powered == wiring.essentials(plan.loads)
  })
}

fn seat_each_person_once(before: State, after: State) -> Bool {
  all_new_plans(before, after, plan => Set.of(plan.crew).size == plan.crew.size)
}

fn all_new_plans(before: State, after: State, rule: fn(Plan) -> Bool) -> Bool {
  after.plans.all_changes(before.plans, (_, old_plan, new_plan) => {
    if old_plan is none and new_plan is some(plan) { rule(plan) } else { true }
  })
}

fn end_when_due(before: State, after: State) -> Bool {
  after.plans.all_changes(before.plans, (_, _, new_plan) => {
    plan = new_plan else return true
    plan.status is :called_off(_) or (plan.status is :agreed(_)) == plan.is_due_to_end()
  })
}
