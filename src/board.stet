// What the crew see of a plan, while they pick and afterward.
import extra/text_order
import server/backend { User }
import ../share/load { Symbol }
import ./account
import ./lineup { Lineup }
import ./plan { Plan, Turn }
import ./state { State }
import ./turn_order
import ./wiring

pub type Stage = picking | agreed | called_off

pub data Item { key id: Text, name: Text, symbol: Symbol, watts: Int }

// A comfort, and the loads that it `brings` with it because nothing else has kept them on. `watts`
// is for all of those together.
pub data Bundle { comfort: Item, brings: List<Item>, watts: Int }

// `picked` is none for a pass.
pub data TakenTurn { key number: Int, round: Int, person: Text, picked: Bundle?, at: Moment }

pub data Board {
  number: Int,
  stage: Stage,
  capacity: Int,
  always_on: List<Text>,
  essential_watts: Int,
  spare_watts: Int,
  fitting: List<Bundle>,
  too_big: List<Bundle>,
  turns: List<TakenTurn>,
  lineup: Lineup?,  // This is none once the picking has ended.
  started_by: Text,
  started_at: Moment,
  drew_lots: Bool,
}

export query latest(user: User, db: State) -> Board? {
  if db.plans.size() == 0 { none } else { Board(db, user, db.plans.size()) }
}

export query numbered(user: User, db: State, number: Int) -> Board { Board(db, user, number) }

export query is_my_turn(user: User, db: State) -> Bool {
  db.plans.get(db.plans.size()) is some(plan) and plan.is_turn_of(user.id)
}

fn Board.new(db: State, user: User, number: Int) -> Board {
  plan = db.plan(number)
  essentials = wiring.essentials(plan.loads)
  (on_offer, spare_watts) = (offers(plan), plan.spare_watts())
  Board {
    number,
    stage: stage_of(plan),
    capacity: plan.capacity,
    always_on: essentials.map(id => Item(plan, id).name),
    essential_watts: wiring.watts(plan.loads, essentials),
    spare_watts,
    fitting: on_offer.filter(bundle => bundle.watts <= spare_watts),
    too_big: on_offer.filter(bundle => bundle.watts > spare_watts),
    turns: List.filled_by(plan.turns.size, turn => TakenTurn(db, plan, turn)),
    lineup: if plan.status is :picking { Lineup(db, user, plan) } else { none },
    started_by: account.name_of(db, plan.start.technician_id),
    started_at: plan.start.at,
    drew_lots: plan.start.drew_lots,
  }
}

pub fn stage_of(plan: Plan) -> Stage {
  match plan.status {
    :picking => :picking
    :agreed(_) => :agreed
    :called_off(_) => :called_off
  }
}

fn offers(plan: Plan) -> List<Bundle> {
  ids = plan.loads.keys().filter(id => plan.is_on_offer(id))
  var bundles = ids.map(id => Bundle(plan, id, plan.powered_with(id).difference(plan.powered)))
  text_order.sort_by(edit bundles, bundle => bundle.comfort.name)
  bundles
}

fn TakenTurn.new(db: State, plan: Plan, number: Size) -> TakenTurn {
  Turn { person_id, choice, added, at } = plan.turns[number]
  TakenTurn {
    number,
    round: turn_order.round_of(plan.crew.size, number) + 1,
    person: account.name_of(db, person_id),
    picked: if choice is :pick(id) { Bundle(plan, id, added) } else { none },
    at,
  }
}

fn Bundle.new(plan: Plan, comfort_id: Text, added: Set<Text>) -> Bundle {
  Bundle {
    comfort: Item(plan, comfort_id),
    brings: added.keys().filter(id => id != comfort_id).map(id => Item(plan, id)),
    watts: wiring.watts(plan.loads, added),
  }
}

fn Item.new(plan: Plan, id: Text) -> Item {
  load = plan.loads.get(id) else panic("a load needs only others that are listed")
  Item { id, name: load.name, symbol: load.symbol, watts: load.watts }
}
