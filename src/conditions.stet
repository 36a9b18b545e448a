// All that decides what a plan's list leaves on today. The list, the first screen's warning and the
// ticks all start from this.
import ../share/supply
import ./plan { Pick, Plan }
import ./shedding { Schedule }
import ./state { State }
import ./wiring { Loads }

// `figure` is none unless there's a shortfall.
pub data Conditions { today: Loads, capacity: Int, figure: Int?, offered: List<Pick> }

// Only call this once there's a plan.
pub fn Conditions.new(db: State) -> Conditions {
  Conditions {
    today: db.current_loads(),
    capacity: db.known_capacity(),
    figure: db.shortfall_watts(),
    offered: db.offered,
  }
}

pub fn Conditions.supply(self) -> Int { supply.watts(@capacity, @figure) }

pub fn Conditions.schedule(self, plan: Plan) -> Schedule {
  Schedule(plan, @today, @figure, @offered)
}

// This is the schedule's `left_on`, but is quicker when there's no shortfall.
pub fn Conditions.left_on(self, plan: Plan) -> Set<Text> {
  shedding.left_on(plan, @today, @figure, @offered)
}
