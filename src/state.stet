// What the server saves, and the rules that it follows. Rows are held in memory, and each change is
// synced to a log on disk before the reply is sent.
import calls
import server/members
import server/private_rows { Private }
import server/saved_state
import server/store
import ../share/load { Load, Watts }
import ../share/typed
import ./due_ticks
import ./editions
import ./plan { Pick, Plan }
import ./roles { Role }
import ./rules/people_rules
import ./rules/plan_rules
import ./step_offers
import ./wiring { Loads }

// A form shows the message that follows each `where`.
pub type UserName = Text
  where not it.is_blank() and it.char_count() <= 100, "Enter a name of up to 100 characters."

// Who switched a load off, and when.
pub data Tick { person_id: Text, at: Moment }

// What a technician said that the backup is giving, and when.
pub data Shortfall { watts: Watts, technician_id: Text, at: Moment }

pub data Shortlist { load_ids: List<Text> = [] }

pub type State {
  // By user id. Show these to others, and not email addresses.
  pub names: store.Table<Text, UserName> = store.Table(),
  pub loads: store.Table<Text, Load> = store.Table(),  // by id
  pub capacity: Watts? = none,  // what the backup generator can carry
  pub plans: store.Table<Int, Plan> = store.Table(),  // numbered from 1
  pub ticks: store.Table<(Int, Text), Tick> = store.Table(),  // by plan and load
  pub shortlists: store.Table<Text, Private<Shortlist>> = store.Table(),  // by user id
  pub shortfall: Shortfall? = none,
  pub offered: List<Pick> = [],  // the picks to give up first, in the order that they were offered
  pub edition: Int = 1,          // of the switch-off list
}

pub State is store.Tables

// If anyone but this user has the name, this returns it as they wrote it.
pub fn State.namesake(self, user_id: Str, name: Str) -> Text? {
  claim (result is not none) == any id: Text {
    id != user_id and @names.row(id) is some(other) and typed.is_same(other, name)
  }

  for row in @names.all() {
    if row.key() != user_id and typed.is_same(row.value(), name) { return row.value() }
  }

  none
}

pub fn State.current_loads(self) -> Loads {
  claim every id: Text { result.get(id) == @loads.row(id) }

  @loads.all().to_map()
}

// Only call this once there's a plan.
pub fn State.known_capacity(self) -> Int {
  @capacity else panic("a picking needs a capacity, which can't be cleared")
}

// The figure that counts during a shortfall. The capacity may have been lowered since it began.
pub fn State.shortfall_watts(self) -> Int? {
  claim if @shortfall is some(entered) and @capacity is some(capacity) {
    result == if capacity < entered.watts { capacity } else { entered.watts }
  } else {
    result is none
  }

  min(try @shortfall?.watts, try @capacity)
}

pub fn State.plan(self, number: Int) -> Plan {
  @plans.get(number) else fail calls.not_found("There's no such plan.")
}

// Only the newest plan can be unfinished.
pub spec fn State.is_valid(self) -> Bool {
  every number: Int {
    if @plans.row(number)?.status == :picking { number == @plans.size() }
  }
}

pub proof fn new_state_is_valid() { claim State {}.is_valid() }

pub fn State.is_picking(self) -> Bool {
  // The rules and the mutations both call this, so their proofs wouldn't notice a mistake in it.
  claim if @is_valid() {
    result == any number: Int { @plans.row(number)?.status == :picking }
  }

  @plans.get(@plans.size())?.status == :picking
}

pub fn State.check_not_picking(self) {
  if @is_picking() {
    fail calls.invalid("The crew are picking. Wait until they finish, or call the picking off.")
  }
}

pub const database = saved_state.Database<State>.new()

// Users sign in with an email address that they've shown is theirs. Their session is in a cookie.
pub const store_options: saved_state.Options = saved_state.Options {
  members: members.Options {
    token_transport: :cookie,
    names: :confirmed_emails,
    // This lets one technician remove another who has left.
    top_role: Role.technician.rank(),
  },
}

pub State is saved_state.Stored {
  keeps_members = true
  keeps_jobs = true
  staff_role = Role.technician.rank()  // The lowest rank for an export that takes `Staff`.

  // Many changes can end an offer, stop a step from being due or put a printout out of date, so
  // none of them has to remember.
  fn add_to_change(before: State, edit after: State, edit _tx: saved_state.Tx) {
    if not after.offered.is_empty() and step_offers.do_offers_end(before, after) {
      after.offered.clear()
    }

    if before.shortfall is not none { due_ticks.end_lapsed(edit after) }
    if editions.needs_new_edition(before, after) { after.edition += 1 }
  }

  // This runs after every change, whichever mutation, job or sign-up made it. If a rule is broken,
  // nothing is saved. The rules about power are the `where` on Plan.
  fn rules(before: State, after: State, edit tx: saved_state.Tx) {
    State { names: _, loads, capacity, plans, ticks, shortlists: _, shortfall, offered, edition } =
      after
    is_technician = tx.role >= Role.technician.rank()

    people_rules.check(before, after, edit tx)

    only_own_ticks =
      ticks.all_new_values(before.ticks, tick => tick.person_id, id => id == tx.user_id)
    kept_tickers =
      tx.keeps_rule("nobody can tick a load off in someone else's name", only_own_ticks)
    proved require kept_tickers

    are_dated_now = ticks.all_new_values(before.ticks, tick => tick.at, at => at == tx.now)
    kept_dates = tx.keeps_rule("a tick is dated when it's made", are_dated_now)
    proved require kept_dates

    moves_end_ticks = loads.all_changes(before.loads, (id, old_load, new_load) => {
      (some(was), some(now)) = (old_load, new_load) else return true
      now.is_at(was.spot()) or plans.all().keys().all(number => not ticks.has((number, id)))
    })

    kept_moves = tx.keeps_rule("a tick ends when its load moves", moves_end_ticks)
    proved require kept_moves

    same_station =
      capacity == before.capacity and loads.all_changes(before.loads, (_, _, _) => false)
    kept_station = tx.keeps_rule(
      "only a technician can change the loads or the capacity",
      same_station or is_technician,
    )
    proved require kept_station

    kept_lock = tx.keeps_rule(
      "the loads and the capacity can't change during a picking",
      same_station or not before.is_picking(),
    )
    proved require kept_lock

    // The proofs about power take it that each load can be switched off by itself.
    are_breakers_apart = loads.all_changes(before.loads, (_, _, new_load) => {
      load = new_load else return true
      loads.all().values().count(other => load.shares_breaker_with(other)) <= 1
    })

    tx.guard_rule("two loads can't share a breaker", are_breakers_apart)

    // The switch-off list couldn't be shown without one.
    kept_capacity = tx.keeps_rule(
      "the capacity is never cleared",
      capacity is not none or before.capacity is none,
    )
    proved require kept_capacity

    same_shortfall = shortfall == before.shortfall
    kept_shortfall = tx.keeps_rule(
      "only a technician can enter or end a shortfall",
      same_shortfall or is_technician,
    )
    proved require kept_shortfall

    is_well_entered = same_shortfall
      or shortfall is none
      or (shortfall is some(entered)
        and (entered.technician_id, entered.at) == (tx.user_id, tx.now)
        and entered.watts <= (capacity else 0))
    kept_entry = tx.keeps_rule(
      "a shortfall is within the capacity, and says who entered it and when",
      is_well_entered,
    )
    proved require kept_entry

    kept_plans = tx.keeps_rule(
      "a shortfall never changes a plan",
      same_shortfall or plans.all_changes(before.plans, (_, _, _) => false),
    )
    proved require kept_plans

    plan_rules.check(before, after, edit tx)

    kept_offers = tx.keeps_rule(
      "only whoever made a pick can offer it or take it back",
      step_offers.are_own(before, after, tx.user_id),
    )
    proved require kept_offers

    kept_lapses = tx.keeps_rule(
      "an offer ends with its shortfall, or when another list is agreed",
      offered.is_empty() or not step_offers.do_offers_end(before, after),
    )
    proved require kept_lapses

    // So two copies with the same edition were printed from the same data.
    proved require if editions.are_alike(before, after) {
      edition == before.edition
    } else {
      edition > before.edition
    }

    // These two come last, since all that's known about the steps would slow the other proofs.
    are_on_a_list = ticks.all_changes(before.ticks, ((number, load_id), _, tick) => {
      tick is none
        or (plans.get(number) is some(plan)
          and plan.status is :agreed(_)
          and due_ticks.is_listed(after, plan, load_id))
    })

    kept_ticks = tx.keeps_rule("only a load on an agreed list can be ticked off", are_on_a_list)
    proved require kept_ticks

    kept_due = tx.keeps_rule(
      "a step's tick ends when it stops being due",
      before.shortfall is none or due_ticks.lapsed(after).is_empty(),
    )
    proved require kept_due
  }

  // These are true of all the rows, so a new release also tests those that it starts with.
  fn invariants(before: State, after: State, edit checks: saved_state.Checks) {
    State { loads, .. } = after
    kept_limit = checks.keeps_rule(
      "a station has no more loads than the limit",
      loads.size() <= max(before.loads.size(), wiring.max_loads),
    )
    proved require kept_limit

    needs_exist = loads.all_changes(before.loads, (id, _, new_load) => match new_load {
      some(load) => load.needs.all(need => loads.has(need))
      none => loads.all().values().all(other => not other.needs.has(id))
    })

    kept_needs = checks.keeps_rule("a load needs only loads that are listed", needs_exist)
    proved require kept_needs

    plan_rules.check_rows(before, after, edit checks)
  }
}
