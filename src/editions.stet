// The list's edition tells the crew whether a printout is up to date.
import ./state { State }

// Whether the two have the same loads, capacity, shortfall, offers and agreed plans.
pub spec fn are_alike(before: State, after: State) -> Bool {
  after.capacity == before.capacity
    and after.shortfall == before.shortfall
    and after.offered == before.offered
    and every id: Text { after.loads.row(id) == before.loads.row(id) }
    and every number: Int {
      if before.plans.row(number)?.status is some(:agreed(_))
          or after.plans.row(number)?.status is some(:agreed(_)) {
        after.plans.row(number) == before.plans.row(number)
      }
    }
}

pub fn needs_new_edition(before: State, after: State) -> Bool {
  same_loads = after.loads.all_changes(before.loads, (_, was, now) => was == now)
  agrees_none =
    after.plans.all_changes(before.plans, (_, _, plan) => { plan?.status is not some(:agreed(_)) })

  after.capacity != before.capacity
    or after.shortfall != before.shortfall
    or after.offered != before.offered
    or not (same_loads and agrees_none)
}
