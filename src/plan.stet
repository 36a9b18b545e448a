// A plan for a generator failure, and the rules of the picking that makes one.
import calls
import ../share/load { Watts }
import ../share/units { power }
import ./turn_order
import ./wiring { Essentials, Loads }

pub type Choice = pass | pick(load_id: Text)

// `added` has the loads that this turn switched on.
pub data Turn { person_id: Text, choice: Choice, added: Set<Text>, at: Moment }

pub data Pick { person_id: Text, load_id: Text }

pub type Status = picking | agreed(at: Moment) | called_off(at: Moment)

// The ids of the people who take part, in the order of the first round.
pub type Crew = List<Text> where it.size > 0, "Choose at least one person to take part."

// `left_out` has the ids of those who could sign in then, and weren't put in the order. It's empty
// in a plan that was saved before that was recorded.
pub data Start { technician_id: Text, at: Moment, drew_lots: Bool, left_out: List<Text> = [] }

// A plan has its own copy of the capacity and the loads, so later edits don't change what was
// agreed. `powered` has the ids of the loads that stay on.
pub data Plan {
  capacity: Watts,
  loads: Loads,
  crew: Crew,
  start: Start,
  powered: Set<Text>,
  turns: List<Turn> = [],
  status: Status = :picking,
} where is_safe(capacity, loads, powered)

fn is_safe(capacity: Watts, loads: Loads, powered: Set<Text>) -> Bool {
  wiring.watts(loads, powered) <= capacity
    and wiring.has_all_needs(loads, powered)
    and loads.all((id, load) => load.kind != :essential or powered.has(id))
}

pub fn Plan.new(capacity: Watts, loads: Loads, crew: Crew, start: Start) -> Plan {
  claim never panics
  claim succeeds == (wiring.watts(loads, wiring.essentials(loads)) <= capacity)
  claim if succeeds {
    identical(
      (result.capacity, result.loads, result.crew, result.start),
      (capacity, loads, crew, start),
    )
  }

  // Nothing is on but the essentials and what they need.
  claim if succeeds {
    result.powered == wiring.essentials(loads) and result.turns.is_empty()
  }

  claim if succeeds { result.status == result.status_due(start.at) }

  essentials = Essentials(loads)
  excess = essentials.watts - capacity
  if excess > 0 {
    fail calls.invalid("The essentials need {power(excess)} more than the generator can carry.")
  }

  var plan = Plan { capacity, loads, crew, start, powered: essentials.ids }
  if plan.is_used_up() { plan.status = :agreed(start.at) }
  plan
}

// ## Power

pub fn Plan.watts(self) -> Int { wiring.watts(@loads, @powered) }

pub fn Plan.spare_watts(self) -> Int { @capacity - @watts() }

// What would stay on if this load were picked.
pub fn Plan.powered_with(self, load_id: Text) -> Set<Text> {
  claim every id: Text {
    result.has(id) == (@powered.has(id) or brings(@loads, :pick(load_id), id))
  }

  @powered.union(wiring.with_needs(@loads, [load_id]))
}

pub fn Plan.is_left_to_pick(self, load_id: Text) -> Bool {
  @loads.get(load_id)?.kind == :comfort and not @powered.has(load_id)
}

pub fn Plan.fits(self, load_id: Text) -> Bool {
  wiring.watts(@loads, @powered_with(load_id)) <= @capacity
}

pub fn Plan.is_used_up(self) -> Bool {
  not @loads.any((id, _) => @is_left_to_pick(id) and @fits(id))
}

pub fn Plan.switches_off(self, load_id: Text) -> Bool {
  // What a plan switches off is never essential, or needed by a load that stays on.
  claim if result {
    every id, load in @loads {
      (id != load_id or load.kind != :essential)
        and not (@powered.has(id) and load.needs.has(load_id))
    }
  }

  @loads.has(load_id) and not @powered.has(load_id)
}

// Those of today's loads that the plan doesn't switch off, including any that are new.
pub fn Plan.left_on(self, today: Loads) -> Set<Text> {
  claim every id: Text { result.has(id) == (today.has(id) and not @switches_off(id)) }

  Set.of(today.keys().filter(id => not @switches_off(id)))
}

// ## Turns

// In the order that they were made.
pub fn Plan.picks(self) -> List<Pick> {
  @turns.filter_map(turn => {
    :pick(load_id) = turn.choice else return none
    Pick { person_id: turn.person_id, load_id }
  })
}

pub fn Plan.person_at(self, turn: Size) -> Str {
  claim @crew.has(result)

  @crew[turn_order.seat(@crew.size, turn)]
}

pub proof fn crew_start_in_order(plan: Plan, turn: Size) {
  require turn < plan.crew.size
  claim plan.person_at(turn) == plan.crew[turn]
}

// `earlier` is as long before the start of `round` as `later` is after it.
pub proof fn crew_reverse_every_round(plan: Plan, round: Size, earlier: Size, later: Size) {
  spec first_turn = round * plan.crew.size

  require first_turn <= later < first_turn + plan.crew.size
  require later - first_turn == first_turn - 1 - earlier

  claim plan.person_at(later) == plan.person_at(earlier)

  turn_order.each_round_reverses_the_last(plan.crew.size, round, earlier, later)
}

// A round has as many turns as there are people, so nobody is left out either.
pub proof fn nobody_goes_twice_in_a_round(plan: Plan, round: Size, first: Size, second: Size) {
  require plan.crew.all_distinct(id => id)
  require round * plan.crew.size <= first < second < (round + 1) * plan.crew.size
  claim plan.person_at(first) != plan.person_at(second)
}

pub fn Plan.is_turn_of(self, person_id: Str) -> Bool {
  claim result == (@status == :picking and person_id == @person_at(@turns.size))

  @status is :picking and @person_at(@turns.size) == person_id
}

// `turn` is the one that the person means to take. The last in a round is also the first in the
// next, so without it a double press would take both.
pub fn Plan.take_turn(edit self, person_id: Str, turn: Int, choice: Choice, now: Moment) {
  claim never panics
  claim succeeds == (old @is_turn_of(person_id) and turn == old @turns.size and old @allows(choice))
  claim if fails { identical(self, old self) } else { @turns.size == turn + 1 }
  claim if succeeds {
    every id: Text {
      @powered.has(id) == ((old @powered).has(id) or brings(@loads, choice, id))
    }
  }

  // The turn is recorded as it was taken, after the earlier ones.
  claim if succeeds {
    taken = @turns[turn]
    @turns[..turn] == old @turns
      and taken.person_id == person_id
      and taken.choice == choice
      and taken.at == now
      and every id: Text {
        taken.added.has(id) == (@powered.has(id) and not (old @powered).has(id))
      }
  }

  claim if succeeds { @status == @status_due(now) }
  claim identical((@capacity, @loads, @crew, @start), old (@capacity, @loads, @crew, @start))

  // The warning before a pass is true.
  claim if succeeds and choice is :pass and not old @is_used_up() {
    (@status is :agreed(_)) == old @would_a_pass_end_it()
  }

  @check_turn(person_id, turn)
  var added = Set<Text>()
  if choice is :pick(load_id) {
    @check_pick(load_id)
    powered = @powered_with(load_id)
    added = powered.difference(@powered)
    @powered = powered
  }

  @turns.push(Turn { person_id, choice, added, at: now })

  // allow(slow-guard): The plan's `where` is tested here, which goes through the loads just once.
  if @is_due_to_end() { @status = :agreed(now) }
}

pub spec fn Plan.allows(self, choice: Choice) -> Bool {
  :pick(load_id) = choice else return true
  @loads.get(load_id)?.kind == :comfort
    and not @powered.has(load_id)
    and wiring.watts(@loads, @powered_with(load_id)) <= @capacity
}

spec fn Plan.status_due(self, now: Moment) -> Status {
  if @goes_on() { :picking } else { :agreed(now) }
}

// A picking goes on while there's a pick to be made, and someone who hasn't turned it down.
spec fn Plan.goes_on(self) -> Bool {
  can_pick = any id, _ in @loads { @allows(:pick(id)) }
  can_pick and any person_id in @crew { not @has_passed(person_id) }
}

// Whether they've passed, and nobody has picked since.
spec fn Plan.has_passed(self, person_id: Text) -> Bool {
  any number, turn in @turns {
    turn.person_id == person_id
      and every later in number..@turns.size { @turns[later].choice is :pass }
  }
}

spec fn brings(loads: Loads, choice: Choice, id: Text) -> Bool {
  choice is :pick(load_id) and wiring.with_needs(loads, [load_id]).has(id)
}

fn Plan.check_turn(self, person_id: Str, turn: Int) {
  if @status is not :picking { fail calls.invalid("The picking has ended.") }
  if turn < @turns.size { fail calls.invalid("That turn has already been taken.") }
  if turn > @turns.size or not @is_turn_of(person_id) {
    fail calls.forbidden("It isn't your turn.")
  }
}

fn Plan.check_pick(self, load_id: Text) {
  load = @loads.get(load_id) else fail calls.not_found("That load isn't in this plan.")
  if @powered.has(load_id) { fail calls.invalid("{load.name} is already staying on.") }
  if load.kind != :comfort { fail calls.invalid("Only a comfort can be picked.") }
  excess = wiring.watts(@loads, @powered_with(load_id)) - @capacity
  if excess > 0 {
    fail calls.invalid("{load.name} needs {power(excess)} more than is spare.")
  }
}

pub fn Plan.is_due_to_end(self) -> Bool {
  claim result != @goes_on()

  @is_used_up() or @has_everyone_passed()
}

// This counts people and not passes, since one person can pass twice in a row.
fn Plan.has_everyone_passed(self) -> Bool {
  passed = @passed_since_last_pick()
  @crew.all(person_id => passed.has(person_id))
}

// Whether everyone has passed but the person whose turn it is.
pub fn Plan.would_a_pass_end_it(self) -> Bool {
  passed = @passed_since_last_pick()
  @crew.all(id => passed.has(id) or id == @person_at(@turns.size))
}

fn Plan.passed_since_last_pick(self) -> Set<Text> {
  claim every person_id: Text { result.has(person_id) == @has_passed(person_id) }

  var passed = Set<Text>()
  for turn in reverse @turns {
    if turn.choice is not :pass { break }
    passed.add(turn.person_id)
  }

  passed
}
