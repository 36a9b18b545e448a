// What goes off next if the backup gives less than its capacity. The order of the picks and any
// offers say what the crew would give up first, and today's kinds and needs say what can go with
// each.
part proofs/fairness

import ./plan { Pick, Plan }
import ./wiring { Loads }

// The picks, from the one that's kept longest to the one that's given up first. `offered` is in the
// order that the offers were made.
pub fn ranked(plan: Plan, today: Loads, offered: [Pick]) -> List<Pick> {
  claim if offered.is_empty() { identical(result, plan.picks()) }

  // The offers go first, in the order that they were made, and all the other picks follow.
  claim result.size >= offered.size
  claim every i, pick in offered { result[result.size - 1 - i] == pick }
  claim every pick: Pick {
    result[..result.size - offered.size].has(pick)
      == (plan.picks().has(pick) and not offered.has(pick))
  }

  // Those go in the order in which the usual steps switch them off.
  claim if not offered.is_empty() {
    every needed in tiers_of(plan.picks(), today) {
      every later in 0..result.size - offered.size {
        every earlier in 0..later {
          if needed.has(result[later].load_id) { needed.has(result[earlier].load_id) }
        }
      }
    }
  }

  picks = plan.picks()
  if offered.is_empty() { return picks }

  // A pick that an earlier one has come to need goes off in that one's step. It's ranked there, so
  // that it doesn't move ahead when that step is offered.
  usual = tiers_of(picks, today)
  var others = picks.filter(pick => not offered.has(pick))
  others.sort_by(pick => first_tier_with(usual, pick.load_id))
  others + offered.reversed()
}

fn first_tier_with(tiers: [Set<Text>], id: Text) -> Int {
  claim if are_nested(tiers) {
    every count, tier in tiers { tier.has(id) == (count >= result) }
  }

  tiers.partition_point(needed => not needed.has(id))
}

spec fn are_nested(tiers: [Set<Text>]) -> Bool {
  every count, tier in tiers {
    every fewer in 0..count { tier.has_all(tiers[fewer]) }
  }
}

// A step gives up the pick that follows the first `picks_kept`. If that's all of them, it has the
// loads that nobody picked. `left_on` is what's still on after it.
pub data Step { picks_kept: Size, going_off: Set<Text>, left_on: Set<Text> }

// `picks` are ranked, and the last is given up first.
pub fn steps(plan: Plan, today: Loads, picks: [Pick]) -> List<Step> {
  claim are_in_sequence(plan, today, result)
  claim every i in 1..result.size { result[i].picks_kept < result[i - 1].picks_kept }
  claim every step in result {
    gives_up_one_pick(plan.left_on(today), tiers_of(picks, today), step)
  }

  claim every step in result {
    leaves_its_tier(plan.left_on(today), tiers_of(picks, today), step)
  }

  // No step switches off an essential, or anything needed by a load that's still on after it.
  claim every step in result { does_no_harm(today, step) }

  // After the last step, nothing is on but essentials and what they need.
  claim wiring.essentials(today) returns _
  claim every id: Text {
    if is_still_on(plan, today, result, result.size, id) { wiring.essentials(today).has(id) }
  }

  tiers = tiers_of(picks, today)
  var still_on = plan.left_on(today), found = List<Step>()
  for picks_kept, needed in reverse tiers {
    invariant are_in_sequence(plan, today, found)
    invariant every i in 1..found.size { found[i].picks_kept < found[i - 1].picks_kept }
    invariant every step in found { step.picks_kept >= picks_kept }
    invariant every step in found { gives_up_one_pick(plan.left_on(today), tiers, step) }
    invariant every step in found { leaves_its_tier(plan.left_on(today), tiers, step) }
    invariant every step in found { does_no_harm(today, step) }
    invariant every id: Text {
      still_on.has(id) == is_still_on(plan, today, found, found.size, id)
    }

    invariant every id: Text {
      still_on.has(id) == (plan.left_on(today).has(id) and is_kept(tiers, picks_kept, id))
    }

    going_off = still_on.difference(needed)
    if going_off.is_empty() { continue }
    still_on = still_on.intersection(needed)
    step = Step { picks_kept, going_off, left_on: still_on }
    prove wiring.has_all_essentials(today, needed) and wiring.has_all_needs(today, needed)
    prove does_no_harm(today, step)
    found.push(step)
  }

  found
}

// Whether the step isn't empty, and has just the loads that were only on for what it gives up.
spec fn gives_up_one_pick(on_at_first: Set<Text>, tiers: [Set<Text>], step: Step) -> Bool {
  not step.going_off.is_empty() and every id: Text {
    step.going_off.has(id)
      == (on_at_first.has(id)
        and is_kept(tiers, step.picks_kept + 1, id)
        and not is_kept(tiers, step.picks_kept, id))
  }
}

spec fn leaves_its_tier(on_at_first: Set<Text>, tiers: [Set<Text>], step: Step) -> Bool {
  step.picks_kept < tiers.size and every id: Text {
    step.left_on.has(id) == (on_at_first.has(id) and tiers[step.picks_kept].has(id))
  }
}

// Before any step has been taken, everything is kept.
spec fn is_kept(tiers: [Set<Text>], picks_kept: Int, id: Text) -> Bool {
  picks_kept >= tiers.size or tiers[picks_kept].has(id)
}

spec fn does_no_harm(today: Loads, step: Step) -> Bool {
  every id, load in today {
    (load.kind != :essential or not step.going_off.has(id))
      and (not step.left_on.has(id) or every need in load.needs { not step.going_off.has(need) })
  }
}

// Whether neither the plan nor any of the first `taken` steps switches this load off.
pub spec fn is_still_on(plan: Plan, today: Loads, all_steps: [Step], taken: Int, id: Text) -> Bool {
  today.has(id)
    and (plan.powered.has(id) or not plan.loads.has(id))
    and every i, step in all_steps { i >= taken or not step.going_off.has(id) }
}

spec fn are_in_sequence(plan: Plan, today: Loads, all_steps: [Step]) -> Bool {
  every i, step in all_steps {
    every id: Text {
      step.left_on.has(id) == is_still_on(plan, today, all_steps, i + 1, id)
    }
  }
}

// A tier is a set of loads that have to stay on. The first is for the essentials alone, the next
// for those and the first pick, and so on.
fn tiers_of(picks: [Pick], today: Loads) -> List<Set<Text>> {
  claim result.size == picks.size + 1
  claim wiring.essentials(today) returns _ and result[0] == wiring.essentials(today)
  claim every count, tier in result { is_just_enough(today, picks, count, tier) }
  claim are_nested(result)

  var needed = wiring.essentials(today)
  var tiers: List<Set<Text>> = [copy needed]
  for done, pick in picks {
    invariant tiers.size == done + 1 and identical(tiers[done], needed)
    invariant tiers[0] == wiring.essentials(today)
    invariant every count, tier in tiers { is_just_enough(today, picks, count, tier) }
    invariant are_nested(tiers)

    wiring.add_with_needs(edit needed, today, [pick.load_id])
    tiers.push(needed)
  }

  tiers
}

// Whether `on` has the essentials, the first `count` picks and all that those need.
spec fn is_enough(today: Loads, picks: [Pick], count: Int, on: Set<Text>) -> Bool {
  wiring.has_all_essentials(today, on)
    and wiring.has_all_needs(today, on)
    and every n in 0..count { on.has(picks[n].load_id) }
}

spec fn is_just_enough(today: Loads, picks: [Pick], count: Int, on: Set<Text>) -> Bool {
  is_enough(today, picks, count, on) and every other: Set<Text> {
    if is_enough(today, picks, count, other) {
      every id in on { other.has(id) }
    }
  }
}

// How many of the steps are due. `figure` is none unless there's a shortfall.
pub fn due_count(plan: Plan, today: Loads, all_steps: [Step], figure: Int?) -> Size {
  claim result <= all_steps.size and (figure is not none or result == 0)

  // They're enough unless they're all due, and fewer wouldn't be.
  claim if figure is some(limit) {
    (result == all_steps.size
        or wiring.watts(today, on_after(plan, today, all_steps, result)) <= limit)
      and every fewer in 0..result {
        wiring.watts(today, on_after(plan, today, all_steps, fewer)) > limit
      }
  }

  limit = figure else return 0
  for taken in 0..all_steps.size {
    if wiring.watts(today, on_after(plan, today, all_steps, taken)) <= limit { return taken }
  }

  all_steps.size
}

// What's on once the agreed list has been followed, and this many steps.
pub fn on_after(plan: Plan, today: Loads, all_steps: [Step], taken: Size) -> Set<Text> {
  claim if are_in_sequence(plan, today, all_steps) {
    every id: Text {
      result.has(id) == is_still_on(plan, today, all_steps, taken, id)
    }
  }

  if taken == 0 { plan.left_on(today) } else { all_steps[taken - 1].left_on }
}

// A list's ranked picks and its steps, how many of those are due, and what's then left on.
pub data Schedule { picks: List<Pick>, steps: List<Step>, due_count: Size, left_on: Set<Text> }

pub fn Schedule.new(plan: Plan, today: Loads, figure: Int?, offered: [Pick]) -> Schedule {
  picks = ranked(plan, today, offered)
  all_steps = steps(plan, today, picks)
  due = due_count(plan, today, all_steps, figure)
  still_on = on_after(plan, today, all_steps, due)
  Schedule { picks, steps: all_steps, due_count: due, left_on: still_on }
}

// What's on once the agreed list has been followed, and the steps that are due.
pub fn left_on(plan: Plan, today: Loads, figure: Int?, offered: [Pick]) -> Set<Text> {
  claim if figure is none {
    every id: Text { result.has(id) == is_still_on(plan, today, [], 0, id) }
  } else {
    taken = steps(plan, today, ranked(plan, today, offered))
    due = due_count(plan, today, taken, figure)
    every id: Text { result.has(id) == is_still_on(plan, today, taken, due, id) }
  }

  // What's left on fits the figure whenever the essentials and their needs do.
  claim if figure is some(limit) and wiring.watts(today, wiring.essentials(today)) <= limit {
    wiring.watts(today, result) <= limit
  }

  if figure is none { return plan.left_on(today) }
  schedule = Schedule(plan, today, figure, offered)
  proof wiring.fewer_loads_draw_no_more(
    today,
    on_after(plan, today, schedule.steps, schedule.steps.size),
    wiring.essentials(today),
  )
  take schedule.left_on
}
