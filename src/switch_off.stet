// The agreed list of what to switch off. The plan decides which loads are on it, but they're
// described as they are today, so that nobody is sent to a breaker that has been relabeled.
import extra/text_order
import server/backend { User }
import ./drift
import ./loads { ListedLoad }
import ./state { State }
import ./wiring { Loads }

pub data SwitchOffList {
  plan_number: Int,
  agreed_at: Moment,
  capacity: Int,
  going_off: List<ListedLoad>,
  staying_on: List<ListedLoad>,
  changes: List<Text>,
  dangers: List<Text>,
}

// The newest plan that was agreed is in force, even while the crew are picking another.
// Returns its number, and when it was agreed.
pub fn newest_agreement(db: State) -> (Int, Moment)? {
  for row in db.plans.all().reversed() {
    if row.value().status is :agreed(at) { return (row.key(), at) }
  }

  none
}

export query in_force(_user: User, db: State) -> SwitchOffList? {
  (plan_number, agreed_at) = try newest_agreement(db)
  SwitchOffList(db, plan_number, agreed_at)
}

fn SwitchOffList.new(db: State, plan_number: Int, agreed_at: Moment) -> SwitchOffList {
  (plan, today) = (db.plan(plan_number), db.current_loads())
  capacity = db.capacity else panic("a picking needs a capacity, which can't be cleared")
  listed = in_walking_order(today)
  SwitchOffList {
    plan_number,
    agreed_at,
    capacity,
    going_off: listed.filter(line => plan.switches_off(line.id)),
    staying_on: listed.filter(line => not plan.switches_off(line.id)),
    changes: drift.changes(plan, capacity, today),
    dangers: drift.dangers(plan, capacity, today),
  }
}

// Sorts by place, and then by breaker.
fn in_walking_order(today: Loads) -> List<ListedLoad> {
  var listed = today.map((id, load) => ListedLoad { id, load })
  text_order.sort_by(edit listed, line => line.load.breaker)
  text_order.sort_by(edit listed, line => line.load.place)
  listed
}
