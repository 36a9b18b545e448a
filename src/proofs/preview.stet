part of comforts_left

// Before a pick, the page names the comforts that it would squeeze out. Those are exactly the ones
// that don't fit once it's been made. Nothing calls this, which is proved for any two that fit now.
pub fn preview_comes_true(plan: Plan, picked_at: Int, other_at: Int, now: Moment) -> Bool
    fails nothing {
  claim result

  if plan.status is not :picking { return true }
  fitting = ComfortsLeft(plan).fitting
  picked = fitting.get(picked_at) else return true
  other = fitting.get(other_at) else return true
  var after = copy plan
  after.take_turn(
    plan.person_at(plan.turns.size),
    plan.turns.size,
    :pick(picked.comfort.id),
    now,
  ) catch _ {
    return false
  }

  is_preview_right(plan, picked, after, other)
}

fn is_preview_right(plan: Plan, picked: Bundle, after: Plan, other: Bundle) -> Bool {
  proved require is_true_to(plan, picked) and is_true_to(plan, other)
  proved require identical((after.capacity, after.loads), (plan.capacity, plan.loads))
  proved require after.powered == plan.powered_with(picked.comfort.id)
  claim result

  with_picked = plan.powered_with(picked.comfort.id)
  proof wiring.same_loads_draw_the_same(plan.loads, after.powered, with_picked)
  prove picked.watts == after.watts() - plan.watts()

  with_both = after.powered_with(other.comfort.id)
  unpaid = with_both.difference(after.powered)
  proof wiring.watts_add_up(plan.loads, after.powered, unpaid, with_both)
  picked_adds = with_picked.difference(plan.powered)
  other_adds = plan.powered_with(other.comfort.id).difference(plan.powered)
  prove every id: Text {
    unpaid.has(id) == (other_adds.has(id) and not picked_adds.has(id))
  }

  prove every id: Text { has_item(picked.items(), id) == picked_adds.has(id) }
  prove every id: Text { has_item(other.items(), id) == other_adds.has(id) }
  unpaid_items = other.items_beyond(picked)
  proof items_add_up(plan.loads, unpaid_items, unpaid)
  other.fits_after(picked, plan.spare_watts()) == after.fits(other.comfort.id)
}

proof fn items_add_up(loads: Loads, items: [Item], ids: Set<Text>) {
  require describe(loads, items, ids)
  claim price_of(items) == wiring.watts(loads, ids)

  prove every id: Text { items.map(item => item.id).has(id) == ids.has(id) }

  wiring.watts_of_a_list(loads, items.map(item => item.id))
}
