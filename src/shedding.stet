// What goes off next if the backup gives less than its capacity. The order of the picks says what
// the crew would give up first, and today's kinds and needs say what can go with each.
import ./plan { Pick, Plan }
import ./wiring { Loads }

// A step gives up the pick that follows the first `picks_kept`. If that's all of them, it has the
// loads that nobody picked. `left_on` is what's still on after it.
pub data Step { picks_kept: Size, going_off: Set<Text>, left_on: Set<Text> }

pub fn steps(plan: Plan, today: Loads) -> List<Step> {
  var still_on = plan.left_on(today), found = List<Step>()
  for picks_kept, needed in reverse needed_by_stage(plan.picks(), today) {
    going_off = still_on.difference(needed)
    if going_off.is_empty() { continue }
    still_on = still_on.intersection(needed)
    found.push(Step { picks_kept, going_off, left_on: still_on })
  }

  found
}

// Gives what has to stay on for the essentials alone, then for those and the first pick, and so on.
fn needed_by_stage(picks: [Pick], today: Loads) -> List<Set<Text>> {
  var needed = wiring.essentials(today)
  var stages: List<Set<Text>> = [copy needed]
  for pick in picks {
    wiring.add_with_needs(edit needed, today, [pick.load_id])
    stages.push(needed)
  }

  stages
}

// How many of the steps are due. `figure` is none unless there's a shortfall.
pub fn due_count(plan: Plan, today: Loads, all_steps: [Step], figure: Int?) -> Size {
  limit = figure else return 0
  for taken in 0..all_steps.size {
    if wiring.watts(today, on_after(plan, today, all_steps, taken)) <= limit { return taken }
  }

  all_steps.size
}

// What's on once the agreed list has been followed, and this many steps.
pub fn on_after(plan: Plan, today: Loads, all_steps: [Step], taken: Size) -> Set<Text> {
  if taken == 0 { plan.left_on(today) } else { all_steps[taken - 1].left_on }
}

// What's on once the agreed list has been followed, and the steps that are due.
pub fn left_on(plan: Plan, today: Loads, figure: Int?) -> Set<Text> {
  if figure is none { return plan.left_on(today) }
  all_steps = steps(plan, today)
  on_after(plan, today, all_steps, due_count(plan, today, all_steps, figure))
}
