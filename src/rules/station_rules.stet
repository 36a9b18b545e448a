// How the station's loads and capacity may change.
import server/saved_state { Checks, Tx }
import ../access
import ../state { State }
import ../wiring

pub fn check(before: State, after: State, edit tx: Tx) {
  is_unchanged = is_same_station(before, after)
  kept_station = tx.keeps_rule(
    "only a technician can change the loads or the capacity",
    is_unchanged or access.is_technicians_change(tx),
  )
  proved require kept_station

  kept_lock = tx.keeps_rule(
    "the loads and the capacity can't change during a picking",
    is_unchanged or not before.is_picking(),
  )
  proved require kept_lock

  // The proofs about power take it that each load can be switched off by itself.
  tx.guard_rule("two loads can't share a breaker", are_breakers_apart(before, after))

  // The switch-off list couldn't be shown without one.
  kept_capacity = tx.keeps_rule(
    "the capacity is never cleared",
    after.capacity is not none or before.capacity is none,
  )
  proved require kept_capacity
}

pub fn check_rows(before: State, after: State, edit checks: Checks) {
  kept_limit = checks.keeps_rule(
    "a station has no more loads than the limit",
    after.loads.size() <= max(before.loads.size(), wiring.max_loads),
  )
  proved require kept_limit

  kept_needs =
    checks.keeps_rule("a load needs only loads that are listed", do_needs_exist(before, after))
  proved require kept_needs
}

fn is_same_station(before: State, after: State) -> Bool {
  after.capacity == before.capacity and after.loads.all_changes(before.loads, (_, _, _) => false)
}

fn are_breakers_apart(before: State, after: State) -> Bool {
  after.loads.all_changes(before.loads, (_, _, new_load) => {
    load = new_load else return true
    after.loads.all().values().count(other => load.shares_breaker_with(other)) <= 1
  })
}

fn do_needs_exist(before: State, after: State) -> Bool {
  after.loads.all_changes(before.loads, (id, _, new_load) => match new_load {
    some(load) => load.needs.all(need => after.loads.has(need))
    none => after.loads.all().values().all(other => not other.needs.has(id))
  })
}
