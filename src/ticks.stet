// In a failure or a drill, the crew split up and tick off each load as they switch it off.
import calls { Seen }
import server/backend { Now, Tx, User }
import ../share/load { Spot }
import ../share/tick_life
import ./account
import ./agreement
import ./due_ticks
import ./state { State, Tick }

pub data ShownTick { key load_id: Text, person: Text, at: Moment }

// Gives the ticks that still count, on the list that's in force.
export query list(_user: User, db: State, now: Now) -> List<ShownTick> {
  claim succeeds and (result.is_empty() or any number: Int { agreement.is_in_force(db, number) })
  claim succeeds and every number: Int {
    if agreement.is_in_force(db, number) { are_the_recent_ticks(result, db, number, now) }
  }

  (plan_number, _) = agreement.newest(db) else return []
  ticks_on(db, plan_number, now)
}

// Each was made in the last 12 hours, and none that was is missing.
spec fn are_the_recent_ticks(shown: [ShownTick], db: State, plan_number: Int, now: Moment) -> Bool {
  every tick in shown {
    db.ticks.row((plan_number, tick.load_id))?.at == tick.at and -2m <= now - tick.at < 12h
  }
    and every load_id: Text {
      if is_recent(db, plan_number, load_id, now) {
        any tick in shown { tick.load_id == load_id }
      }
    }
}

spec fn is_recent(db: State, plan_number: Int, load_id: Text, now: Moment) -> Bool {
  db.ticks.row((plan_number, load_id)) is some(tick) and 0s <= now - tick.at < 12h
}

fn ticks_on(db: State, plan_number: Int, now: Moment) -> List<ShownTick> {
  claim are_the_recent_ticks(result, db, plan_number, now)

  db.ticks.all().under(plan_number).keys().filter_map(((_, load_id)) => {
    tick = try db.ticks.get((plan_number, load_id))
    if not tick_life.counts(tick.at, now) { return none }
    ShownTick { load_id, person: account.name_of(db, tick.person_id), at: tick.at }
  })
}

// What a page ages its ticks from. This is rounded down, so that it's seldom sent.
export query server_time(_user: User, now: Now) -> Moment {
  now - Duration.from_ms(now.ms().floor_mod(20_000))
}

// If two people tick the same load, the first one's tick stays for as long as it counts. `shown_at`
// is where the person was sent, which a page from an earlier release doesn't say.
export mutation set(
  edit db: State,
  edit tx: Tx,
  load_id: Text,
  plan_number: Int,
  is_off: Bool,
  shown_at: Spot? = none,
) {
  claim if is_off and is_recent(old db, plan_number, load_id, old tx.now) { identical(db, old db) }

  agreement.check_in_force(db, plan_number)
  if not due_ticks.goes_off(db, db.plan(plan_number), load_id) {
    fail calls.invalid("That load isn't on the switch-off list.")
  }

  key = (plan_number, load_id)
  if not is_off {
    db.ticks.remove(key)
    return
  }

  if shown_at is some(spot) and db.loads.get(load_id) is some(load) and not load.is_at(spot) {
    fail calls.invalid("{load.name} has moved. Switch it off where it is now, and tick it again.")
  }

  if db.ticks.get(key) is some(earlier) and tick_life.counts(earlier.at, tx.now) { return }
  db.ticks.put(key, Tick { person_id: tx.user_id, at: tx.now })
}

// For when everything has been switched back on.
export mutation clear(edit db: State, edit tx: Tx, plan_number: Int, seen: Seen<List<ShownTick>>) {
  agreement.check_in_force(db, plan_number)

  // A tick that has run out since they saw it is nobody's change.
  Seen.of(seen.value.filter(tick => tick_life.counts(tick.at, tx.now))).check_unchanged(
    ticks_on(db, plan_number, tx.now),
    message: "Someone is still ticking loads off. Check with them first.",
  )
  for key in db.ticks.all().under(plan_number).keys() { db.ticks.remove(key) }
}
