// Starting a picking, taking turns in it, and calling it off.
import calls { Seen }
import random
import server/backend { After, Staff, Tx, User }
import server/members { Member }
import ./generator { Budget }
import ./plan { Choice, Crew, Plan, Start }
import ./state { State }

// What a technician sees before they start. With the plan's number in it, a request that comes late
// can't start a second picking.
pub data Proposal { plan_number: Int, budget: Budget }

fn Proposal.new(db: State) -> Proposal {
  Proposal { plan_number: db.plans.size() + 1, budget: Budget(db) }
}

export query proposal(_: Staff, db: State) -> Proposal { Proposal(db) }

export query is_under_way(_user: User, db: State) -> Bool { db.is_picking() }

// The server draws the lots, so that a technician who takes part has no say in the order.
export mutation start(
  _: Staff,
  seen: Seen<Proposal>,
  crew: Crew,
  draws_lots: Bool,
) -> After<Opening, ()> {
  var order: List<Text> = crew
  if draws_lots {
    var lots = random.new(u64(Random.below(1 << 62)))
    lots.shuffle(edit order)
  }

  After(Opening { seen, crew: order, drew_lots: draws_lots })
}

data Opening { seen: Seen<Proposal>, crew: Crew, drew_lots: Bool }

Opening is backend.Change {
  fn save(self, _: Staff, edit db: State, edit tx: Tx) {
    if db.is_picking() { fail calls.invalid("A picking has already started.") }
    @seen.check_unchanged(Proposal(db))
    capacity = db.capacity else fail calls.invalid("Set the generator's capacity first.")
    if db.loads.size() == 0 { fail calls.invalid("List the station's loads first.") }
    check_crew(tx, @crew)

    left_out = left_out_of(@crew, tx.members.list().items)
    opened = Start { technician_id: tx.user_id, at: tx.now, drew_lots: @drew_lots, left_out }
    db.plans.insert(db.plans.size() + 1, Plan(capacity, db.current_loads(), @crew, opened))
  }
}

// Nobody can be skipped, so someone who can't sign in would hold everyone up.
fn check_crew(tx: Tx, crew: [Text]) {
  if Set.of(crew).size < crew.size { fail calls.invalid("Nobody can be in the order twice.") }
  for id in crew {
    if not (tx.members.get(id) is some(member) and can_sign_in(member)) {
      fail calls.invalid("Someone in the order can't sign in. Leave them out.")
    }
  }
}

fn left_out_of(crew: [Text], everyone: [Member]) -> List<Text> {
  everyone
    .filter(member => can_sign_in(member) and not crew.has(member.id))
    .map(member => member.id)
}

fn can_sign_in(member: Member) -> Bool { not member.invited and not member.disabled }

export mutation pick(edit db: State, edit tx: Tx, plan_number: Int, turn: Int, load_id: Text) {
  claim succeeds == may_take(old db, plan_number, turn, old tx.user_id, :pick(load_id))
  claim if succeeds { is_last_turn(db, plan_number, turn, :pick(load_id)) }

  var plan = db.plan(plan_number)
  plan.take_turn(tx.user_id, turn, :pick(load_id), tx.now)
  db.plans.put(plan_number, plan)
}

export mutation pass(edit db: State, edit tx: Tx, plan_number: Int, turn: Int) {
  claim succeeds == may_take(old db, plan_number, turn, old tx.user_id, :pass)
  claim if succeeds { is_last_turn(db, plan_number, turn, :pass) }

  var plan = db.plan(plan_number)
  plan.take_turn(tx.user_id, turn, :pass, tx.now)
  db.plans.put(plan_number, plan)
}

spec fn may_take(db: State, plan_number: Int, turn: Int, person_id: Str, choice: Choice) -> Bool {
  plan = db.plans.row(plan_number) else return false
  plan.is_turn_of(person_id) and turn == plan.turns.size and plan.allows(choice)
}

spec fn is_last_turn(db: State, plan_number: Int, turn: Int, choice: Choice) -> Bool {
  plan = db.plans.row(plan_number) else return false
  plan.turns.size == turn + 1 and plan.turns.last()?.choice == choice
}

// The picks don't stand, or a technician could stop as soon as they had what they wanted.
export mutation call_off(_: Staff, edit db: State, edit tx: Tx, plan_number: Int) {
  claim succeeds == ((old db).plans.row(plan_number)?.status == :picking)
  claim if succeeds { db.plans.row(plan_number)?.status is some(:called_off(_)) }

  var plan = db.plan(plan_number)
  if plan.status is not :picking { fail calls.invalid("The picking has already ended.") }
  plan.status = :called_off(tx.now)
  db.plans.put(plan_number, plan)
}
