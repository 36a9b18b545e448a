// During a shortfall, someone can offer to give up a pick of their own before the others.
import calls
import server/backend { Tx }
import ./agreement
import ./plan { Pick }
import ./state { State }

export mutation offer(edit db: State, edit tx: Tx, plan_number: Int, load_id: Text) {
  spec mine = Pick { person_id: old tx.user_id, load_id }
  claim succeeds == (old db.shortfall is not none and is_pick_in_force(old db, plan_number, mine))
  claim identical(db, State { ..old db, offered: db.offered })
  claim if succeeds {
    db.offered == if (old db.offered).has(mine) { old db.offered } else { old db.offered + [mine] }
  }

  pick = own_pick(db, tx.user_id, plan_number, load_id)
  if db.shortfall is none { fail calls.invalid("There's no shortfall now.") }
  if not db.offered.has(pick) { db.offered.push(pick) }
}

export mutation take_back(edit db: State, edit tx: Tx, plan_number: Int, load_id: Text) {
  spec mine = Pick { person_id: old tx.user_id, load_id }
  claim succeeds == is_pick_in_force(old db, plan_number, mine)
  claim identical(db, State { ..old db, offered: db.offered })
  claim if succeeds {
    db.offered == (old db.offered).filter(other => other != mine)
  }

  pick = own_pick(db, tx.user_id, plan_number, load_id)
  db.offered.retain(other => other != pick)
}

fn own_pick(db: State, person_id: Str, plan_number: Int, load_id: Text) -> Pick {
  agreement.check_in_force(db, plan_number)
  pick = Pick { person_id, load_id }
  if not db.plan(plan_number).picks().has(pick) {
    fail calls.forbidden("That isn't one of your picks.")
  }

  pick
}

spec fn is_pick_in_force(db: State, plan_number: Int, pick: Pick) -> Bool {
  agreement.is_in_force(db, plan_number)
    and db.plans.row(plan_number) is some(plan)
    and any turn in plan.turns {
      turn.person_id == pick.person_id and turn.choice == :pick(pick.load_id)
    }
}

// Whether no offer can stand after this change.
pub fn do_offers_end(before: State, after: State) -> Bool {
  claim result
    == (after.shortfall is none or any number: Int {
      agreement.is_in_force(before, number) != agreement.is_in_force(after, number)
    })

  after.shortfall is none or agreement.newest(after)?.0 != agreement.newest(before)?.0
}
