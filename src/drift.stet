// How the station has moved on since a plan was agreed, in sentences for the crew.
import ../share/load { Load }
import ../share/units { power }
import ./plan { Plan }
import ./wiring { Loads }

// Lists the changes that could have made the picking go differently.
pub fn changes(plan: Plan, capacity: Int, today: Loads) -> List<Text> {
  claim result.is_empty() == is_unchanged(plan, capacity, today)

  var found = List<Text>()
  if capacity != plan.capacity {
    found.push("The generator now carries {power(capacity)}, and not {power(plan.capacity)}.")
  }

  for id, load in today {
    match plan.loads.get(id) {
      some(agreed) => found.append(changes_to_load(agreed, load))
      none => found.push("{load.name} is new, so nobody has agreed to switch it off.")
    }
  }

  for id, load in plan.loads {
    if not today.has(id) { found.push("{load.name} has been removed.") }
  }

  found
}

fn changes_to_load(agreed: Load, load: Load) -> List<Text> {
  claim result.is_empty() == works_the_same(agreed, load)

  var found = List<Text>()
  if load.watts != agreed.watts {
    found.push("{load.name} now draws {power(load.watts)}, and not {power(agreed.watts)}.")
  }

  if load.kind != agreed.kind { found.push("{load.name} is now marked as {load.kind.name}.") }
  if Set.of(load.needs) != Set.of(agreed.needs) {
    found.push("{load.name} now needs different loads.")
  }

  found
}

// Lists what would go wrong if the crew followed the plan today.
pub fn dangers(plan: Plan, capacity: Int, today: Loads) -> List<Text> {
  claim result.is_empty() == is_safe_to_follow(plan, capacity, today)

  essentials = wiring.essentials(today)
  cut_off = today.filter((id, _) => essentials.has(id) and plan.switches_off(id))
  var found = cut_off.map((_, load) => Text("{load.name} is on this list, but now has to stay on."))
  excess = wiring.watts(today, left_on(plan, today)) - capacity
  if excess > 0 {
    found.push("Following this list would overload the generator by {power(excess)}.")
  }

  found
}

// Whether what's left on fits the generator, and has every essential and all that those need.
pub spec fn is_safe_to_follow(plan: Plan, capacity: Int, today: Loads) -> Bool {
  wiring.watts(today, left_on(plan, today)) <= capacity and every id, _ in today {
    if wiring.essentials(today).has(id) { not plan.switches_off(id) }
  }
}

// Names, places, breakers and symbols make no difference to a picking.
pub spec fn is_unchanged(plan: Plan, capacity: Int, today: Loads) -> Bool {
  capacity == plan.capacity
    and every id, _ in plan.loads { today.has(id) }
    and every id, load in today {
      plan.loads.get(id) is some(agreed) and works_the_same(agreed, load)
    }
}

spec fn works_the_same(agreed: Load, load: Load) -> Bool {
  load.watts == agreed.watts
    and load.kind == agreed.kind
    and every id: Text { load.needs.has(id) == agreed.needs.has(id) }
}

// A list is safe for the station that it was agreed for.
pub proof fn starts_out_safe(plan: Plan) {
  claim if wiring.essentials(plan.loads) returns _ {
    is_safe_to_follow(plan, plan.capacity, plan.loads)
  }
}

fn left_on(plan: Plan, today: Loads) -> Set<Text> {
  claim every id, _ in today { result.has(id) != plan.switches_off(id) }

  Set.of(today.keys().filter(id => not plan.switches_off(id)))
}
