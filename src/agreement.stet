// Which plan is in force. It's the newest that was agreed, even while the crew are picking another.
import calls
import ./state { State }

// Returns the number of the plan that's in force, and when it was agreed.
pub fn newest(db: State) -> (Int, Moment)? {
  claim if result is some((number, at)) { db.plans.row(number)?.status == :agreed(at) }
  claim every number: Int {
    if is_agreed(db, number) { result is some((newest, _)) and number <= newest }
  }

  for row in db.plans.all().reversed() {
    if row.value().status is :agreed(at) { return (row.key(), at) }
  }

  none
}

pub spec fn is_agreed(db: State, number: Int) -> Bool {
  db.plans.row(number)?.status is some(:agreed(_))
}

pub spec fn is_in_force(db: State, number: Int) -> Bool {
  is_agreed(db, number) and every other: Int { other <= number or not is_agreed(db, other) }
}

pub fn check_in_force(db: State, plan_number: Int) {
  if newest(db)?.0 != plan_number {
    fail calls.invalid("That isn't the list that's in force now.")
  }
}
