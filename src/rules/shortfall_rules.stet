// How a shortfall may be entered, changed or ended.
import server/saved_state { Tx }
import ../access
import ../state { State }

pub fn check(before: State, after: State, edit tx: Tx) {
  is_unchanged = after.shortfall == before.shortfall
  kept_shortfall = tx.keeps_rule(
    "only a technician can enter or end a shortfall",
    is_unchanged or access.is_technicians_change(tx),
  )
  proved require kept_shortfall

  kept_entry = tx.keeps_rule(
    "a shortfall is within the capacity, and says who entered it and when",
    is_unchanged or is_well_entered(after, tx.user_id, tx.now),
  )
  proved require kept_entry

  kept_plans =
    tx.keeps_rule("a shortfall never changes a plan", is_unchanged or are_same_plans(before, after))
  proved require kept_plans
}

fn is_well_entered(after: State, user_id: Str, now: Moment) -> Bool {
  entered = after.shortfall else return true
  entered.technician_id == user_id
    and entered.at == now
    and entered.watts <= (after.capacity else 0)
}

fn are_same_plans(before: State, after: State) -> Bool {
  after.plans.all_changes(before.plans, (_, _, _) => false)
}
