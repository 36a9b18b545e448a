// What the server saves, and the rules that it follows. Rows are held in memory, and each change is
// synced to a log on disk before the reply is sent.
import calls
import server/members
import server/private_rows { Private }
import server/saved_state
import server/store
import ../share/load { Load, Watts }
import ../share/typed
import ./due_ticks
import ./editions
import ./plan { Pick, Plan }
import ./roles { Role }
import ./rules/edition_rules
import ./rules/offer_rules
import ./rules/people_rules
import ./rules/plan_rules
import ./rules/shortfall_rules
import ./rules/station_rules
import ./rules/tick_rules
import ./step_offers
import ./wiring { Loads }

// A form shows the message that follows each `where`.
pub type UserName = Text
  where not it.is_blank() and it.char_count() <= 100, "Enter a name of up to 100 characters."

// Who switched a load off, and when.
pub data Tick { person_id: Text, at: Moment }

// What a technician said that the backup is giving, and when.
pub data Shortfall { watts: Watts, technician_id: Text, at: Moment }

pub data Shortlist { load_ids: List<Text> = [] }

pub type State {
  // By user id. Show these to others, and not email addresses.
  pub names: store.Table<Text, UserName> = store.Table(),
  pub loads: store.Table<Text, Load> = store.Table(),  // by id
  pub capacity: Watts? = none,  // what the backup generator can carry
  pub plans: store.Table<Int, Plan> = store.Table(),  // numbered from 1
  pub ticks: store.Table<(Int, Text), Tick> = store.Table(),  // by plan and load
  pub shortlists: store.Table<Text, Private<Shortlist>> = store.Table(),  // by user id
  pub shortfall: Shortfall? = none,
  pub offered: List<Pick> = [],  // the picks to give up first, in the order that they were offered
  pub edition: Int = 1,          // of the switch-off list
}

pub State is store.Tables

// If anyone but this user has the name, this returns it as they wrote it.
pub fn State.namesake(self, user_id: Str, name: Str) -> Text? {
  claim (result is not none) == any id: Text {
    id != user_id and @names.row(id) is some(other) and typed.is_same(other, name)
  }

  for row in @names.all() {
    if row.key() != user_id and typed.is_same(row.value(), name) { return row.value() }
  }

  none
}

pub fn State.current_loads(self) -> Loads {
  claim every id: Text { result.get(id) == @loads.row(id) }

  @loads.all().to_map()
}

// Only call this once there's a plan.
pub fn State.known_capacity(self) -> Int {
  @capacity else panic("a picking needs a capacity, which can't be cleared")
}

// The figure that counts during a shortfall. The capacity may have been lowered since it began.
pub fn State.shortfall_watts(self) -> Int? {
  claim if @shortfall is some(entered) and @capacity is some(capacity) {
    result == if capacity < entered.watts { capacity } else { entered.watts }
  } else {
    result is none
  }

  min(try @shortfall?.watts, try @capacity)
}

pub fn State.plan(self, number: Int) -> Plan {
  @plans.get(number) else fail calls.not_found("There's no such plan.")
}

// Only the newest plan can be unfinished.
pub spec fn State.is_valid(self) -> Bool {
  every number: Int {
    if @plans.row(number)?.status == :picking { number == @plans.size() }
  }
}

pub proof fn new_state_is_valid() { claim State {}.is_valid() }

pub fn State.is_picking(self) -> Bool {
  // The rules and the mutations both call this, so their proofs wouldn't notice a mistake in it.
  claim if @is_valid() {
    result == any number: Int { @plans.row(number)?.status == :picking }
  }

  @plans.get(@plans.size())?.status == :picking
}

pub fn State.check_not_picking(self) {
  if @is_picking() {
    fail calls.invalid("The crew are picking. Wait until they finish, or call the picking off.")
  }
}

pub const database = saved_state.Database<State>.new()

// Users sign in with an email address that they've shown is theirs. Their session is in a cookie.
pub const store_options: saved_state.Options = saved_state.Options {
  members: members.Options {
    token_transport: :cookie,
    names: :confirmed_emails,
    // This lets one technician remove another who has left.
    top_role: Role.technician.rank(),
  },
}

pub State is saved_state.Stored {
  keeps_members = true
  keeps_jobs = true
  staff_role = Role.technician.rank()  // The lowest rank for an export that takes `Staff`.

  // Many changes can end an offer, stop a step from being due or put a printout out of date, so
  // none of them has to remember.
  fn add_to_change(before: State, edit after: State, edit _tx: saved_state.Tx) {
    if not after.offered.is_empty() and step_offers.do_offers_end(before, after) {
      after.offered.clear()
    }

    if before.shortfall is not none { due_ticks.end_lapsed(edit after) }
    if editions.needs_new_edition(before, after) { after.edition += 1 }
  }

  // This runs after every change, whichever mutation, job or sign-up made it. If a rule is broken,
  // nothing is saved. Each subject's rules are in a file of src/rules/.
  //
  // Those files' `proved require` lines have to be proved for each change. Stet only passes them on
  // from a function that has such a line itself, so this and `invariants` each need one.
  fn rules(before: State, after: State, edit tx: saved_state.Tx) {
    // A new field won't compile until it's listed here, as a reminder to give it rules.
    State {
      names: _,
      loads: _,
      capacity: _,
      plans: _,
      ticks: _,
      shortlists: _,
      shortfall: _,
      offered: _,
      edition: _,
    } = after

    people_rules.check(before, after, edit tx)
    station_rules.check(before, after, edit tx)
    shortfall_rules.check(before, after, edit tx)
    plan_rules.check(before, after, edit tx)
    offer_rules.check(before, after, edit tx)
    proved require edition_rules.rises_just_when_the_list_changes(before, after)

    // These come last, since all that's known about the steps would slow the other proofs.
    tick_rules.check(before, after, edit tx)
  }

  // These are true of all the rows, so a new release also tests those that it starts with.
  fn invariants(before: State, after: State, edit checks: saved_state.Checks) {
    station_rules.check_rows(before, after, edit checks)
    plan_rules.check_rows(before, after, edit checks)
    proved require true  // This passes on their lines, as above.
  }
}
