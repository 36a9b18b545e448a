// The agreed list of what to switch off. The plan and any due steps decide which loads are on it,
// but they're described as they are today, so that nobody is sent to a relabeled breaker.
import server/backend { User }
import ./agreement
import ./attendance { Attendance }
import ./conditions { Conditions }
import ./drift
import ./loads { ListedLoad }
import ./plan { Pick, Plan }
import ./shedding { Schedule }
import ./shortfall { Notice }
import ./shown_steps { HeldOffer, ShownStep }
import ./state { State }
import ./walking_order
import ./wiring { Essentials, Loads }

pub data SwitchOffList {
  plan_number: Int,
  agreed_at: Moment,
  edition: Int,
  attendance: Attendance,
  capacity: Int,
  shortfall: Notice?,
  going_off: List<ListedLoad>,
  staying_on: List<ListedLoad>,
  steps: List<ShownStep>,
  due_count: Int,  // The loads of this many steps are among those going off.
  held_offers: List<HeldOffer>,
  changes: List<Text>,
  dangers: List<Text>,
  essentials_excess: Int,  // If this is over 0, no picking could make the list safe.
}

export query in_force(user: User, db: State) -> SwitchOffList? {
  claim succeeds and every number: Int {
    if agreement.is_agreed(db, number) { result is some(list) and number <= list.plan_number }
  }

  claim if succeeds and result is some(list) {
    agreement.is_agreed(db, list.plan_number) and list.is_true_to(db)
  }

  claim if succeeds and result is some(list) and list.dangers.is_empty() {
    list.cuts_off_nothing_needed() and list.essentials_excess <= 0
  }

  (plan_number, agreed_at) = try agreement.newest(db)
  SwitchOffList(db, user, plan_number, agreed_at)
}

// For the first screen, which doesn't need the whole list.
export query is_unsafe(_user: User, db: State) -> Bool {
  claim succeeds
    and result == any number: Int {
      agreement.is_in_force(db, number)
        and db.plans.row(number) is some(plan)
        and db.capacity is some(capacity)
        and not is_safe(plan, capacity, db.shortfall_watts(), db.offered, db.current_loads())
    }

  (plan_number, _) = agreement.newest(db) else return false
  conditions = Conditions(db)
  left_on = conditions.left_on(db.plan(plan_number))
  not drift.dangers(left_on, conditions.supply(), conditions.today).is_empty()
}

spec fn is_safe(plan: Plan, capacity: Int, figure: Int?, offered: [Pick], today: Loads) -> Bool {
  left_on = shedding.left_on(plan, today, figure, offered)
  drift.is_safe_to_follow(left_on, figure else capacity, today)
}

fn SwitchOffList.new(db: State, user: User, plan_number: Int, agreed_at: Moment) -> SwitchOffList {
  claim succeeds == (db.plans.row(plan_number) is not none)
  claim if succeeds { result.plan_number == plan_number and result.is_true_to(db) }
  claim if succeeds and result.dangers.is_empty() {
    result.cuts_off_nothing_needed() and result.essentials_excess <= 0
  }

  (plan, conditions) = (db.plan(plan_number), Conditions(db))
  Conditions { today, capacity, .. } = conditions
  Schedule { picks, steps, due_count, left_on } = conditions.schedule(plan)
  (listed, supply) = (walking_order.sorted(today), conditions.supply())
  shown = steps.map(step => ShownStep(db, user, picks, today, listed, step))
  list = SwitchOffList {
    plan_number,
    agreed_at,
    edition: db.edition,
    attendance: Attendance(db, plan),
    capacity,
    shortfall: shortfall.notice_of(db),
    going_off: listed.filter(line => not left_on.has(line.id)),
    staying_on: listed.filter(line => left_on.has(line.id)),
    held_offers: shown_steps.held_offers(db, user, today, shown),
    steps: shown,
    due_count,
    changes: drift.changes(plan, capacity, today),
    dangers: drift.dangers(left_on, supply, today),
    essentials_excess: Essentials(today).watts - supply,
  }

  proof safe_list_cuts_off_nothing_needed(list, left_on, supply, today)
  proof drift.safe_list_has_room_for_the_essentials(left_on, supply, today)
  list
}

// Whether nothing that goes off is essential, or needed by a load that's left on. This reads just
// the list's own lines, so it doesn't rely on how drift.stet judges a plan.
spec fn SwitchOffList.cuts_off_nothing_needed(self) -> Bool {
  every off in @going_off {
    off.load.kind != :essential and every kept in @staying_on { not kept.load.needs.has(off.id) }
  }
}

spec fn SwitchOffList.is_true_to(self, db: State) -> Bool {
  plan = db.plans.row(@plan_number) else return false
  today = db.current_loads()
  @edition == db.edition
    and @capacity == db.capacity
    and @attendance.is_of(db, plan)
    and @shortfall?.watts == db.shortfall_watts()
    and @shows_steps(db, plan, today)
    and walking_order.are_shared_out(
      shedding.left_on(plan, today, db.shortfall_watts(), db.offered),
      today,
      @going_off,
      @staying_on,
    )
    and @dangers.is_empty() == is_safe(plan, @capacity, db.shortfall_watts(), db.offered, today)
    and @essentials_excess
      == wiring.watts(today, wiring.essentials(today)) - (db.shortfall_watts() else @capacity)
    and @changes.is_empty() == drift.is_unchanged(plan, @capacity, today)
}

spec fn SwitchOffList.shows_steps(self, db: State, plan: Plan, today: Loads) -> Bool {
  steps = shedding.steps(plan, today, shedding.ranked(plan, today, db.offered))
  @due_count == shedding.due_count(plan, today, steps, db.shortfall_watts())
    and @steps.size == steps.size
    and every i, shown in @steps { shown.shows(today, steps[i]) }
}

proof fn safe_list_cuts_off_nothing_needed(
  list: SwitchOffList,
  left_on: Set<Text>,
  supply: Int,
  today: Loads,
) {
  require walking_order.are_shared_out(left_on, today, list.going_off, list.staying_on)
  require wiring.essentials(today) returns _
  claim if drift.is_safe_to_follow(left_on, supply, today) { list.cuts_off_nothing_needed() }
}
