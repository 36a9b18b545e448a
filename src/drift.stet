// How the station has moved on since a plan was agreed, in sentences for the crew.
import unicode
import ../share/load { Load }
import ../share/typed
import ../share/units { power }
import ./plan { Plan }
import ./wiring { Loads }

// Lists the changes that could have made the picking go differently, or put a printout out of date.
pub fn changes(plan: Plan, capacity: Int, today: Loads) -> List<Text> {
  claim result.is_empty() == is_unchanged(plan, capacity, today)

  var found = List<Text>()
  if capacity != plan.capacity {
    found.push("The generator now carries {power(capacity)}, and not {power(plan.capacity)}.")
  }

  for id, load in today {
    match plan.loads.get(id) {
      some(agreed) => found.append(relabelings(agreed, load) + changes_to_load(agreed, load))
      none => found.push("{load.name} is new, so nobody has agreed to switch it off.")
    }
  }

  for id, load in plan.loads {
    if not today.has(id) { found.push("{load.name} has been removed.") }
  }

  found
}

fn relabelings(agreed: Load, load: Load) -> List<Text> {
  claim result.is_empty() == reads_the_same(agreed, load)

  var found = List<Text>()
  if not typed.is_same(load.name, agreed.name) {
    found.push("{agreed.name} is now called {unicode.trim(load.name)}.")
  }

  if not load.is_at(agreed.spot()) {
    found.push("{load.name} has moved from {agreed.spot().in_words()} to {load.spot().in_words()}.")
  }

  found
}

fn changes_to_load(agreed: Load, load: Load) -> List<Text> {
  claim result.is_empty() == works_the_same(agreed, load)

  var found = List<Text>()
  if load.watts != agreed.watts {
    found.push("{load.name} now draws {power(load.watts)}, and not {power(agreed.watts)}.")
  }

  if load.kind != agreed.kind { found.push("{load.name} is now marked as {load.kind.name}.") }
  if Set.of(load.needs) != Set.of(agreed.needs) {
    found.push("{load.name} now needs different loads.")
  }

  found
}

// Lists what would go wrong if the crew switched off all but `left_on`, and the backup gave
// `supply`.
pub fn dangers(left_on: Set<Text>, supply: Int, today: Loads) -> List<Text> {
  claim result.is_empty() == is_safe_to_follow(left_on, supply, today)
  claim wiring.essentials(today) returns _  // The list's proof needs this.

  essentials = wiring.essentials(today)
  var found = List<Text>()
  for id, load in today {
    invariant found.is_empty()
      == every done, _ in today { _rest.has(done) or not is_wrongly_off(left_on, today, done) }

    if left_on.has(id) { continue }
    if essentials.has(id) {
      found.push("{load.name} is on this list, but now has to stay on.")
    } else if left_needing(left_on, today, id) is some(name) {
      found.push("{load.name} is on this list, but {name} stays on and now needs it.")
    }
  }

  excess = wiring.watts(today, left_on) - supply
  if excess > 0 {
    found.push("Following this list would overload the generator by {power(excess)}.")
  }

  found
}

// Returns the name of a load that's left on, and needs this one.
fn left_needing(left_on: Set<Text>, today: Loads, needed_id: Text) -> Text? {
  claim (result is none) != is_still_needed(left_on, today, needed_id)

  for id, load in today {
    if left_on.has(id) and load.needs.has(needed_id) { return load.name }
  }

  none
}

spec fn is_still_needed(left_on: Set<Text>, today: Loads, needed_id: Text) -> Bool {
  any id, load in today { left_on.has(id) and load.needs.has(needed_id) }
}

// Whether what's left on fits the supply, has every essential, and has all that it needs.
pub spec fn is_safe_to_follow(left_on: Set<Text>, supply: Int, today: Loads) -> Bool {
  wiring.watts(today, left_on) <= supply
    and every id, _ in today { not is_wrongly_off(left_on, today, id) }
}

spec fn is_wrongly_off(left_on: Set<Text>, today: Loads, id: Text) -> Bool {
  not left_on.has(id) and (wiring.essentials(today).has(id) or is_still_needed(left_on, today, id))
}

// A symbol makes no difference to a picking, or to someone who follows a printout.
pub spec fn is_unchanged(plan: Plan, capacity: Int, today: Loads) -> Bool {
  capacity == plan.capacity
    and every id, _ in plan.loads { today.has(id) }
    and every id, load in today {
      plan.loads.get(id) is some(agreed)
        and works_the_same(agreed, load)
        and reads_the_same(agreed, load)
    }
}

spec fn works_the_same(agreed: Load, load: Load) -> Bool {
  load.watts == agreed.watts
    and load.kind == agreed.kind
    and every id: Text { load.needs.has(id) == agreed.needs.has(id) }
}

spec fn reads_the_same(agreed: Load, load: Load) -> Bool {
  typed.is_same(load.name, agreed.name)
    and typed.is_same(load.place, agreed.place)
    and typed.is_same(load.breaker, agreed.breaker)
}

// A list is safe for the station that it was agreed for.
pub proof fn starts_out_safe(plan: Plan) {
  claim if wiring.essentials(plan.loads) returns _ {
    is_safe_to_follow(plan.left_on(plan.loads), plan.capacity, plan.loads)
  }
}

// So a list always has a warning when the essentials alone are too much.
pub proof fn safe_list_has_room_for_the_essentials(left_on: Set<Text>, supply: Int, today: Loads) {
  require wiring.essentials(today) returns _
  claim if is_safe_to_follow(left_on, supply, today) {
    wiring.watts(today, wiring.essentials(today)) <= supply
  }

  if is_safe_to_follow(left_on, supply, today) {
    wiring.fewer_loads_draw_no_more(today, wiring.essentials(today), left_on)
  }
}
