// A step's load can only have a tick while it's due, since someone may then switch it back on.
import ./agreement
import ./conditions { Conditions }
import ./plan { Plan }
import ./shedding
import ./state { State }

// Whether the plan switches this load off, or one of its steps that are due does.
pub fn goes_off(db: State, plan: Plan, load_id: Text) -> Bool {
  plan.switches_off(load_id) or due_loads(db, plan).has(load_id)
}

// The rules and the mutations both call `goes_off`, so this ties it to what the list is proved to
// leave on.
pub proof fn ticks_are_for_what_goes_off(db: State, plan: Plan, load_id: Text) {
  require db.loads.row(load_id) is not none
  claim if db.current_loads() returns today
      and shedding.left_on(plan, today, db.shortfall_watts(), db.offered) returns left_on
      and goes_off(db, plan, load_id) returns may_be_ticked {
    may_be_ticked != left_on.has(load_id)
  }
}

fn due_loads(db: State, plan: Plan) -> Set<Text> {
  if db.shortfall_watts() is none { return Set() }
  conditions = Conditions(db)
  plan.left_on(conditions.today).difference(conditions.left_on(plan))
}

// Gives the keys of the ticks on the list in force whose loads are no longer on it.
pub fn lapsed(db: State) -> List<(Int, Text)> {
  claim every key: (Int, Text) {
    result.has(key) == (db.ticks.row(key) is not none and is_off_the_list(db, key.0, key.1))
  }

  (number, _) = agreement.newest(db) else return []
  plan = db.plans.get(number) else panic("that plan has just been found")
  due = due_loads(db, plan)
  db.ticks.all()
    .under(number)
    .keys()
    .filter(((_, id)) => not plan.switches_off(id) and not due.has(id))
}

spec fn is_off_the_list(db: State, number: Int, load_id: Text) -> Bool {
  agreement.is_in_force(db, number)
    and db.plans.row(number) is some(plan)
    and not goes_off(db, plan, load_id)
}

pub fn end_lapsed(edit db: State) {
  claim if lapsed(db) returns left { left.is_empty() }

  // It adds no tick, and the others stay.
  claim every key: (Int, Text) {
    identical(
      db.ticks.row(key),
      if lapsed(old db).has(key) { none } else { (old db).ticks.row(key) },
    )
  }

  for key in lapsed(db) { db.ticks.remove(key) }
}
