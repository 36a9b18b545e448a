// The backup generator's capacity, and how it compares with today's loads.
import calls { Edit }
import server/backend { Staff, User }
import ../share/load { Watts }
import ./state { State }
import ./wiring { Essentials }

// `essential_watts` includes whatever the essential loads need.
pub data Budget { capacity: Watts?, essential_watts: Int, total_watts: Int }

pub fn Budget.new(db: State) -> Budget {
  loads = db.current_loads()
  Budget {
    capacity: db.capacity,
    essential_watts: Essentials(loads).watts,
    total_watts: wiring.watts(loads, Set.of(loads.keys())),
  }
}

export query budget(_user: User, db: State) -> Budget { Budget(db) }

// This accepts a capacity that's too small for the essentials, since it may be the truth. No
// picking can start with one.
export mutation set_capacity(_: Staff, edit db: State, change: Edit<Watts?>) -> Watts? {
  db.check_not_picking()
  capacity = change.over(db.capacity) else fail calls.invalid("Enter the generator's capacity.")
  db.capacity = capacity
  capacity
}
