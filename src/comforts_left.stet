// The comforts that a plan has left, priced for the board, and the proofs that those prices agree
// with the plan about what fits.
part proofs/preview

import extra/text_order
import ../share/bundle { Bundle, Item, has_item, price_of }
import ./plan { Plan }
import ./wiring { Loads }

pub data ComfortsLeft { fitting: List<Bundle>, too_big: List<Bundle> }

pub fn ComfortsLeft.new(plan: Plan) -> ComfortsLeft {
  claim are_right(plan, result.fitting, result.too_big)

  (bundles, spare_watts) = (in_name_order(plan), plan.spare_watts())
  prove every bundle in bundles {
    (bundle.watts <= spare_watts) == plan.allows(:pick(bundle.comfort.id))
  } by {
    price_says_what_fits(plan, bundle)
  }

  ComfortsLeft {
    fitting: bundles.filter(bundle => bundle.watts <= spare_watts),
    too_big: bundles.filter(bundle => bundle.watts > spare_watts),
  }
}

// What's said to fit is exactly what the plan would accept, and every other comfort that's off is
// said not to.
pub spec fn are_right(plan: Plan, fitting: [Bundle], too_big: [Bundle]) -> Bool {
  is_sorted_out = every id: Text {
    lists(fitting, id) == plan.allows(:pick(id))
      and lists(too_big, id) == (plan.is_left_to_pick(id) and not plan.allows(:pick(id)))
  }

  is_sorted_out
    and every bundle in fitting { is_true_to(plan, bundle) }
    and every bundle in too_big { is_true_to(plan, bundle) }
}

spec fn lists(bundles: [Bundle], id: Text) -> Bool {
  any bundle in bundles { bundle.comfort.id == id }
}

// Whether it costs what picking it would add to the total, and has just the loads that would come
// on.
spec fn is_true_to(plan: Plan, bundle: Bundle) -> Bool {
  opaque

  powered = plan.powered_with(bundle.comfort.id)
  bundle.watts == wiring.watts(plan.loads, powered) - wiring.watts(plan.loads, plan.powered)
    and describe(plan.loads, bundle.items(), powered.difference(plan.powered))
}

// Whether there's one item for each of `ids`, with that load's watts, and no others.
spec fn describe(loads: Loads, items: [Item], ids: Set<Text>) -> Bool {
  opaque

  items.all_distinct(item => item.id)
    and every item in items {
      loads.get(item.id) is some(load) and load.watts == item.watts
    }
    and every id: Text { has_item(items, id) == ids.has(id) }
}

proof fn price_says_what_fits(plan: Plan, bundle: Bundle) {
  require plan.is_left_to_pick(bundle.comfort.id) and is_true_to(plan, bundle)
  claim (bundle.watts <= plan.spare_watts()) == plan.allows(:pick(bundle.comfort.id))
}

fn in_name_order(plan: Plan) -> List<Bundle> {
  claim every id: Text {
    if plan.is_left_to_pick(id) { lists(result, id) }
  }

  claim every bundle in result {
    plan.is_left_to_pick(bundle.comfort.id) and is_true_to(plan, bundle)
  }

  var bundles = plan.loads.keys().filter(id => plan.is_left_to_pick(id)).map(id => priced(plan, id))
  bundles.sort_by(bundle => text_order.sort_key(bundle.comfort.name))
  bundles
}

fn priced(plan: Plan, id: Text) -> Bundle {
  claim result.comfort.id == id
  claim if not plan.powered.has(id) { is_true_to(plan, result) }

  powered = plan.powered_with(id)
  added = powered.difference(plan.powered)
  proof wiring.watts_add_up(plan.loads, plan.powered, added, powered)
  bundle_of(plan, id, added)
}

pub fn bundle_of(plan: Plan, comfort_id: Text, added: Set<Text>) -> Bundle {
  claim result.comfort.id == comfort_id and result.watts == wiring.watts(plan.loads, added)
  claim result.brings.all_distinct(item => item.id)
  claim every id: Text {
    has_item(result.brings, id) == (added.has(id) and id != comfort_id)
  }

  Bundle {
    comfort: item_of(plan, comfort_id),
    brings: added.keys().filter(id => id != comfort_id).map(id => item_of(plan, id)),
    watts: wiring.watts(plan.loads, added),
  }
}

fn item_of(plan: Plan, id: Text) -> Item {
  load = plan.loads.get(id) else panic("a load needs only others that are listed")
  Item { id, name: load.name, symbol: load.symbol, watts: load.watts }
}
