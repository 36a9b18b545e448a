// In a failure or a drill, the crew split up and tick off each load as they switch it off.
import calls { Seen }
import server/backend { Tx, User }
import ./account
import ./state { State }
import ./switch_off

pub data Tick { key load_id: Text, person: Text, at: Moment }

// Gives the ticks on the list that's in force.
export query list(_user: User, db: State) -> List<Tick> {
  (plan_number, _) = switch_off.newest_agreement(db) else return []
  ticks_on(db, plan_number)
}

fn ticks_on(db: State, plan_number: Int) -> List<Tick> {
  db.ticks.all().under(plan_number).map(row => Tick {
    load_id: row.key().1,
    person: account.name_of(db, row.value().person_id),
    at: row.value().at,
  })
}

// If two people tick the same load, the first one's tick stays.
export mutation set(edit db: State, edit tx: Tx, load_id: Text, plan_number: Int, is_off: Bool) {
  check_in_force(db, plan_number)
  if not db.plan(plan_number).switches_off(load_id) {
    fail calls.invalid("That load isn't on the switch-off list.")
  }

  key = (plan_number, load_id)
  if not is_off {
    db.ticks.remove(key)
  } else if not db.ticks.has(key) {
    db.ticks.insert(key, state.Tick { person_id: tx.user_id, at: tx.now })
  }
}

// For when everything has been switched back on.
export mutation clear(_user: User, edit db: State, plan_number: Int, seen: Seen<List<Tick>>) {
  check_in_force(db, plan_number)
  ticks = ticks_on(db, plan_number)
  seen.check_unchanged(ticks, message: "Someone is still ticking loads off. Check with them first.")
  for tick in ticks { db.ticks.remove((plan_number, tick.load_id)) }
}

fn check_in_force(db: State, plan_number: Int) {
  if switch_off.newest_agreement(db)?.0 != plan_number {
    fail calls.invalid("That isn't the list that's in force now.")
  }
}
