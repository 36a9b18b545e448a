// What a choice of loads brings with it, and how much power that takes.
import ../share/load { Load }

// Every screen works through all the loads, so this keeps each request quick.
pub const max_loads = 300

// A station's loads, by id.
pub type Loads = Map<Text, Load> where it.size <= max_loads

// Returns `wanted` and all that those need, however indirectly. Two loads may need each other.
pub fn with_needs(loads: Loads, wanted: [Text]) -> Set<Text> {
  claim terminates
  claim every id in wanted { result.has(id) }
  claim has_all_needs(loads, result)

  // It adds nothing that could be done without.
  claim every other: Set<Text> {
    if is_enough(loads, wanted, other) {
      every id in result { other.has(id) }
    }
  }

  var found = Set<Text>()
  add_with_needs(edit found, loads, wanted)
  found
}

// Adds `wanted` and all that those need. It doesn't go over what had been found again.
pub fn add_with_needs(edit found: Set<Text>, loads: Loads, wanted: [Text]) {
  proved require has_all_needs(loads, found)
  claim terminates
  claim is_enough(loads, wanted, found) and found.has_all(old found)
  claim every other: Set<Text> {
    if is_enough(loads, wanted, other) {
      every id in found { (old found).has(id) or other.has(id) }
    }
  }

  // These are borrowed, since copying each id would take most of the time.
  var waiting: List<Str> = wanted.map(id => id[..])
  while waiting.pop() is some(next) {
    decreases (loads.count((id, _) => not found.has(id)), waiting.size)
    invariant every id in wanted { found.has(id) or waiting.has(id) }
    invariant every id, load in loads {
      if found.has(id) {
        every need in load.needs { found.has(need) or waiting.has(need) }
      }
    }

    invariant every other: Set<Text> {
      if is_enough(loads, wanted, other) {
        every id in found { (old found).has(id) or other.has(id) }
          and every id in waiting { other.has(id) }
      }
    }

    if found.add(next) and loads.get(next) is some(load) {
      waiting.append(load.needs.map(need => need[..]))
    }
  }
}

// Whether every load that's on has all that it needs.
pub fn has_all_needs(loads: Loads, powered: Set<Text>) -> Bool {
  loads.all((id, load) => not powered.has(id) or load.needs.all(need => powered.has(need)))
}

spec fn is_enough(loads: Loads, wanted: [Text], powered: Set<Text>) -> Bool {
  has_all_needs(loads, powered) and every id in wanted { powered.has(id) }
}

// The essential loads, and all that they need.
pub fn essentials(loads: Loads) -> Set<Text> {
  claim has_all_essentials(loads, result) and has_all_needs(loads, result)

  // It has nothing that the essentials could do without.
  claim every other: Set<Text> {
    if has_all_needs(loads, other) and has_all_essentials(loads, other) {
      every id in result { other.has(id) }
    }
  }

  with_needs(loads, loads.keys().filter(id => loads.get(id)?.kind == :essential))
}

// The same loads with their total, for a caller that needs what they draw.
pub data Essentials { ids: Set<Text>, watts: Int }

pub fn Essentials.new(loads: Loads) -> Essentials {
  ids = essentials(loads)
  Essentials { watts: watts(loads, ids), ids }
}

pub spec fn has_all_essentials(loads: Loads, powered: Set<Text>) -> Bool {
  every id, load in loads { load.kind != :essential or powered.has(id) }
}

// Adds up what's on. It goes through the station's loads, so it can't count one twice.
pub fn watts(loads: Loads, powered: Set<Text>) -> Int {
  claim never panics
  claim result >= 0
  claim if powered.is_empty() { result == 0 }

  loads.map((id, load) => if powered.has(id) { Int(load.watts) } else { 0 }).sum()
}

// Switching a load on adds just its watts, or nothing if it was on already. The total starts from
// 0, so this leaves only one answer for each choice of loads.
pub proof fn each_load_counts_once(loads: Loads, before: Set<Text>, after: Set<Text>, id: Text) {
  require every other, _ in loads { after.has(other) == (before.has(other) or other == id) }

  spec added = if before.has(id) { 0 } else { loads.get(id)?.watts else 0 }
  claim watts(loads, after) == watts(loads, before) + added
}

// It doesn't matter in what order they came on.
pub proof fn same_loads_draw_the_same(loads: Loads, first: Set<Text>, second: Set<Text>) {
  require first == second
  claim watts(loads, first) == watts(loads, second)
}

pub proof fn fewer_loads_draw_no_more(loads: Loads, fewer: Set<Text>, more: Set<Text>) {
  require every id, _ in loads { more.has(id) or not fewer.has(id) }
  claim watts(loads, fewer) <= watts(loads, more)
}

// The total rises by the watts of the loads that are added.
pub proof fn watts_add_up(loads: Loads, before: Set<Text>, added: Set<Text>, after: Set<Text>) {
  require every id: Text { after.has(id) == (before.has(id) or added.has(id)) }
  require every id in added { not before.has(id) }
  claim watts(loads, after) == watts(loads, before) + watts(loads, added)
}

// Adding up a list of loads, in any order, gives the same total.
pub proof fn watts_of_a_list(loads: Loads, ids: [Text]) {
  require ids.all_distinct(id => id)
  claim ids.sum(id => loads.get(id)?.watts else 0)
    == loads.entry_list().sum(entry => if ids.has(entry.key) { entry.value.watts } else { 0 })

  if ids.size > 0 { watts_of_a_list(loads, ids[..ids.size - 1]) }
}
