// The list's edition tells the crew whether a printout is up to date.
import ./state { State }

pub fn needs_new_edition(before: State, after: State) -> Bool {
  same_loads = after.loads.all_changes(before.loads, (_, was, now) => was == now)
  agrees_none =
    after.plans.all_changes(before.plans, (_, _, plan) => { plan?.status is not some(:agreed(_)) })

  after.capacity != before.capacity
    or after.shortfall != before.shortfall
    or after.offered != before.offered
    or not (same_loads and agrees_none)
}
