// What the crew see of a plan, while they pick and afterward.
import server/backend { User }
import ../share/bundle { Bundle }
import ./account
import ./agreement
import ./attendance { Attendance }
import ./comforts_left { ComfortsLeft }
import ./lineup { Lineup }
import ./plan { Plan, Turn }
import ./state { State }
import ./turn_order
import ./wiring { Essentials }

// An agreed plan is replaced once a later one is agreed.
pub type Stage = picking | agreed | replaced | called_off

// `picked` is none for a pass.
pub data TakenTurn { key number: Int, round: Int, person: Text, picked: Bundle?, at: Moment }

pub data Board {
  number: Int,
  stage: Stage,
  capacity: Int,
  always_on: List<Text>,
  essential_watts: Int,
  spare_watts: Int,
  fitting: List<Bundle>,
  too_big: List<Bundle>,
  turns: List<TakenTurn>,
  lineup: Lineup?,  // This is none once the picking has ended.
  attendance: Attendance,
  started_by: Text,
  started_at: Moment,
  drew_lots: Bool,
}

export query latest(user: User, db: State) -> Board? {
  claim if db.plans.size() > 0 and db.plans.row(db.plans.size()) is some(newest) {
    succeeds and result is some(board) and board.shows(db, db.plans.size(), newest, user)
  }

  if db.plans.size() == 0 { none } else { Board(db, user, db.plans.size()) }
}

export query numbered(user: User, db: State, number: Int) -> Board {
  claim if db.plans.row(number) is some(saved) {
    succeeds and result.shows(db, number, saved, user)
  }

  Board(db, user, number)
}

export query is_my_turn(user: User, db: State) -> Bool {
  claim if db.is_valid() {
    succeeds
      and result == any number: Int {
        db.plans.row(number) is some(saved) and saved.is_turn_of(user.id)
      }
  }

  db.plans.get(db.plans.size()) is some(plan) and plan.is_turn_of(user.id)
}

fn Board.new(db: State, user: User, number: Int) -> Board {
  claim if db.plans.row(number) is some(saved) {
    succeeds and result.shows(db, number, saved, user)
  } else {
    fails
  }

  plan = db.plan(number)
  essentials = Essentials(plan.loads)
  ComfortsLeft { fitting, too_big } = ComfortsLeft(plan)
  Board {
    number,
    stage: stage_of(plan, number == agreement.newest(db)?.0),
    capacity: plan.capacity,
    always_on: essentials.ids.map(id => Text(plan.loads[id].name)),
    essential_watts: essentials.watts,
    spare_watts: plan.spare_watts(),
    fitting,
    too_big,
    turns: List.filled_by(plan.turns.size, turn => TakenTurn(db, plan, turn)),
    lineup: if plan.status is :picking { Lineup(db, user, plan) } else { none },
    attendance: Attendance(db, plan),
    started_by: account.name_of(db, plan.start.technician_id),
    started_at: plan.start.at,
    drew_lots: plan.start.drew_lots,
  }
}

spec fn Board.shows(self, db: State, number: Int, plan: Plan, user: User) -> Bool {
  @number == number
    and (@stage is :agreed) == agreement.is_in_force(db, number)
    and @attendance.is_of(db, plan)
    and @capacity == plan.capacity
    and @spare_watts == plan.capacity - wiring.watts(plan.loads, plan.powered)
    and comforts_left.are_right(plan, @fitting, @too_big)
    and (@lineup?.current.is_mine == true) == plan.is_turn_of(user.id)
    and if @lineup is some(lineup) { lineup.current.turn == plan.turns.size } else { true }
}

pub fn stage_of(plan: Plan, is_in_force: Bool) -> Stage {
  match plan.status {
    :picking => :picking
    :agreed(_) => if is_in_force { :agreed } else { :replaced }
    :called_off(_) => :called_off
  }
}

fn TakenTurn.new(db: State, plan: Plan, number: Size) -> TakenTurn {
  Turn { person_id, choice, added, at } = plan.turns[number]
  TakenTurn {
    number,
    round: turn_order.round_of(plan.crew.size, number) + 1,
    person: account.name_of(db, person_id),
    picked: if choice is :pick(id) { comforts_left.bundle_of(plan, id, added) } else { none },
    at,
  }
}
