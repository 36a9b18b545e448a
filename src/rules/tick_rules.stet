// How the ticks on a list may change.
import server/saved_state { Tx }
import ../due_ticks
import ../state { State }

pub fn check(before: State, after: State, edit tx: Tx) {
  kept_tickers = tx.keeps_rule(
    "nobody can tick a load off in someone else's name",
    are_own(before, after, tx.user_id),
  )
  proved require kept_tickers

  kept_dates = tx.keeps_rule("a tick is dated when it's made", are_dated(before, after, tx.now))
  proved require kept_dates

  kept_moves = tx.keeps_rule("a tick ends when its load moves", end_with_a_move(before, after))
  proved require kept_moves

  // These two come last, since all that's known about the steps would slow the other proofs.
  kept_ticks =
    tx.keeps_rule("only a load on an agreed list can be ticked off", are_on_a_list(before, after))
  proved require kept_ticks

  kept_due = tx.keeps_rule(
    "a step's tick ends when it stops being due",
    before.shortfall is none or due_ticks.lapsed(after).is_empty(),
  )
  proved require kept_due
}

fn are_own(before: State, after: State, user_id: Str) -> Bool {
  after.ticks.all_new_values(before.ticks, tick => tick.person_id, id => id == user_id)
}

fn are_dated(before: State, after: State, now: Moment) -> Bool {
  after.ticks.all_new_values(before.ticks, tick => tick.at, at => at == now)
}

fn end_with_a_move(before: State, after: State) -> Bool {
  after.loads.all_changes(before.loads, (id, old_load, new_load) => {
    (some(was), some(now)) = (old_load, new_load) else return true
    now.is_at(was.spot())
      or after.plans.all().keys().all(number => not after.ticks.has((number, id)))
  })
}

fn are_on_a_list(before: State, after: State) -> Bool {
  after.ticks.all_changes(before.ticks, ((number, load_id), _, tick) => {
    tick is none
      or (after.plans.get(number) is some(plan)
        and plan.status is :agreed(_)
        and due_ticks.goes_off(after, plan, load_id))
  })
}
