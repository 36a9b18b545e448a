// During a shortfall, someone can offer to give up a pick of their own before the others.
import calls
import server/backend { Tx }
import ./plan { Pick }
import ./state { State }
import ./switch_off

export mutation offer(edit db: State, edit tx: Tx, plan_number: Int, load_id: Text) {
  pick = own_pick(db, tx.user_id, plan_number, load_id)
  if db.shortfall is none { fail calls.invalid("There's no shortfall now.") }
  if not db.offered.has(pick) { db.offered.push(pick) }
}

export mutation take_back(edit db: State, edit tx: Tx, plan_number: Int, load_id: Text) {
  pick = own_pick(db, tx.user_id, plan_number, load_id)
  db.offered.retain(other => other != pick)
}

fn own_pick(db: State, person_id: Str, plan_number: Int, load_id: Text) -> Pick {
  switch_off.check_in_force(db, plan_number)
  pick = Pick { person_id, load_id }
  if not db.plan(plan_number).picks().has(pick) {
    fail calls.forbidden("That isn't one of your picks.")
  }

  pick
}

// Whether a change leaves offers that have outlived their shortfall or their list.
pub fn have_lapsed(before: State, after: State) -> Bool {
  not after.offered.is_empty()
    and (after.shortfall is none
      or switch_off.newest_agreement(after) != switch_off.newest_agreement(before))
}
