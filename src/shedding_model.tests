// Edits a generated station, agrees plans, enters shortfalls, offers picks and ticks loads in
// generated orders, and compares the list with a model that's written from the rules in
// NOTES.md. It shares no code with it.
import server/scenarios { TestClient, wait }
import ../share/load { Kind, Load }
import ./account { signed_in }
import ./board
import ./fixtures/requests {
  change_load, end_shortfall, enter_shortfall, load_named, offer, remove_load, set_capacity,
  starting, take_back,
}
import ./loads
import ./main { play }
import ./people { id_of }
import ./picking
import ./switch_off { SwitchOffList }
import ./ticks

// With these few watts, exact fits are common.
type Position = Int where 0 <= it < 7
type Draw = Int where 1 <= it <= 3
type Supply = Int where 1 <= it <= 16

type Event =
  | set_watts(Position, Draw)
  | set_kind(Position, Kind)
  | toggle_need(Position, Position)
  | add_or_remove(Position)
  | set_capacity(Supply)
  | enter(Supply)
  | end
  | offer(Position)
  | take_back(Position)
  | tick_everything
  | agree(picks: [Position; 4])

data Item { watts: Int = 2, kind: Kind = :comfort, needs: List<Int> = [] }

data Model {
  items: Map<Int, Item> = Map(),
  capacity: Int = 12,
  entered: Int? = none,
  plan_number: Int = 0,
  picks: List<Int> = [],
  offered: List<Int> = [],
  agreed_off: List<Int> = [],
  ticked: List<Int> = [],
  entries: Int = 0,  // A figure that's entered again has a new time.
}

data ModelStep { title: Text, loads: List<Int>, watts_left: Int }

fn name(position: Int) -> Text { "Load {position}" }

fn Model.all(self) -> List<Int> { @items.keys().sorted() }

fn Model.total(self, positions: [Int]) -> Int { positions.sum(n => @items[n].watts) }

fn Model.pick_at(self, turn: Position) -> Position { @picks[turn % @picks.size] }

fn Model.figure(self) -> Int? { @entered.map(watts => min(watts, @capacity)) }

// The essentials and these picks, and all that they need.
fn Model.needed_for(self, picks: [Int]) -> List<Int> {
  var found = @all().filter(n => @items[n].kind == :essential or picks.has(n))
  for _ in 0..7 {
    found = @all().filter(n => found.any(other => other == n or @items[other].needs.has(n)))
  }

  found
}

fn Model.steps(self) -> List<ModelStep> {
  usual = @steps_giving_up(@picks.reversed())
  if @offered.is_empty() { return usual }

  // The other picks go in the order in which the usual steps switch them off.
  others = @picks.reversed().filter(n => not @offered.has(n))
  @steps_giving_up(@offered + usual.flat_map(step => others.filter(n => step.loads.has(n))))
}

fn Model.steps_giving_up(self, order: [Int]) -> List<ModelStep> {
  var on = @all().filter(n => not @agreed_off.has(n)), found = List<ModelStep>()
  var picks = order.reversed(), title: Text = "Nobody picked these"
  loop {
    needed = @needed_for(picks)
    going = on.filter(n => not needed.has(n))
    on.retain(n => needed.has(n))
    if not going.is_empty() {
      found.push(ModelStep { title, loads: going, watts_left: @total(on) })
    }

    latest = picks.pop() else return found
    title = "{name(latest)}, picked by Technician"
  }
}

// Returns how many steps are due, and what's then left on.
fn Model.outcome(self) -> (Int, List<Int>) {
  var on = @all().filter(n => not @agreed_off.has(n)), due = 0
  for step in @steps() {
    if @figure() is some(watts) and @total(on) > watts {
      on.retain(n => not step.loads.has(n))
      due += 1
    }
  }

  (due, on)
}

fn Model.going_off(self) -> List<Int> {
  on = @outcome().1
  @all().filter(n => not on.has(n))
}

fn Model.is_safe(self) -> Bool {
  on = @outcome().1
  @total(on) <= (@figure() else @capacity) and @needed_for(on) == on
}

// Sends the event to the server too, unless it makes no sense for this station.
fn Model.follow(edit self, tech: TestClient, event: Event) {
  match event {
    :set_watts(n, watts) if @items.has(n) => {
      @items[n].watts = watts
      change_load(tech, name(n), load => Load { ..load, watts })
    }
    :set_kind(n, kind) if @items.has(n) => {
      @items[n].kind = kind
      change_load(tech, name(n), load => Load { ..load, kind })
    }
    :toggle_need(n, other) if n != other and @items.has(n) and @items.has(other) => {
      @items[n].needs = @all().filter(need => @items[n].needs.has(need) != (need == other))
      needs = @items[n].needs.map(need => load_named(tech, name(need)).id)
      change_load(tech, name(n), load => Load { ..load, needs })
    }
    :add_or_remove(n) if not @items.has(n) => {
      @items[n] = Item {}
      _ = tech.send(Server.loads.add(Load {
        name: name(n),
        watts: 2,
        place: "Hut",
        breaker: "{n}",
      }))
    }
    :add_or_remove(n) if not @items.any((_, item) => item.needs.has(n)) => {
      _ = @items.swap_remove(n)
      @picks.retain(other => other != n)
      @offered.retain(other => other != n)
      @agreed_off.retain(other => other != n)
      remove_load(tech, name(n))
    }
    :set_capacity(watts) => {
      @capacity = watts
      set_capacity(tech, watts)
    }
    :enter(watts) => {
      (@entered, @entries) = (min(watts, @capacity), @entries + 1)
      wait(1s)
      enter_shortfall(tech, min(watts, @capacity))
    }
    :end => {
      (@entered, @offered) = (none, [])
      end_shortfall(tech)
    }
    :offer(turn) if @entered is not none and not @picks.is_empty() => {
      n = @pick_at(turn)
      if not @offered.has(n) { @offered.push(n) }
      offer(tech, name(n), plan_number: @plan_number)
    }
    :take_back(turn) if not @picks.is_empty() => {
      n = @pick_at(turn)
      @offered.retain(other => other != n)
      take_back(tech, name(n), plan_number: @plan_number)
    }
    :tick_everything => {
      @ticked = @going_off()
      for n in @all() {
        ticking = Server.ticks.set(load_named(tech, name(n)).id, @plan_number, true)
        expect tech.post_call(ticking).contains("isn't on the switch-off list") != @ticked.has(n)
      }
    }
    :agree(picks) if not @items.is_empty() and @total(@needed_for([])) <= @capacity =>
      @agree(tech, picks)
    else => {}
  }

  going_off = @going_off()
  @ticked.retain(n => going_off.has(n))
}

// The technician picks alone, and takes each of `wanted` that can be picked.
fn Model.agree(edit self, tech: TestClient, wanted: [Position]) {
  tech.send(starting(tech, [id_of(tech, "tech")]))
  (@plan_number, @picks, @offered, @ticked) = (@plan_number + 1, [], [], [])
  for n in wanted {
    fitting = tech.send(Server.board.numbered(@plan_number)).fitting
    bundle = fitting.first_where(other => other.comfort.name == name(n)) else continue
    tech.send(Server.picking.pick(@plan_number, @picks.size, bundle.comfort.id))
    @picks.push(n)
  }

  if tech.send(Server.picking.is_under_way()) {
    tech.send(Server.picking.pass(@plan_number, @picks.size))
  }

  @agreed_off = @all().filter(n => not @needed_for(@picks).has(n))
}

fn list_for(tech: TestClient) -> SwitchOffList {
  tech.send(Server.switch_off.in_force()) else panic("a plan has been agreed")
}

fn Model.expect_list(self, tech: TestClient) {
  list = list_for(tech)
  expect list.steps.map(step => (step.title, step.lines.map(line => line.name), step.watts_left))
    == @steps().map(step => (step.title, step.loads.map(name), step.watts_left))
  (due, on) = @outcome()
  expect list.shortfall?.watts == @figure() and list.due_count == due
  expect list.going_off.map(line => Text(line.load.name)) == @going_off().map(name)
  expect list.staying_on.map(line => Text(line.load.name)) == on.map(name)

  // Every offer shows once, and none costs anyone a pick that they haven't offered.
  marked = list.steps.filter(step => step.pick?.is_offered == true).map(step => copy step.title)
  expect (marked + list.held_offers.map(held => copy held.title)).sorted()
    == @offered.sorted().map(n => Text("{name(n)}, picked by Technician"))
  on_without_offers = Model { ..self, offered: [] }.outcome().1
  expect @picks.all(n => @offered.has(n) or on.has(n) or not on_without_offers.has(n))

  expect list.dangers.is_empty() == @is_safe()
  expect tech.send(Server.switch_off.is_unsafe()) != @is_safe()

  shown_off = tech.send(Server.ticks.list()).map(tick => tick.load_id)
  ticked = list.going_off.filter(line => shown_off.has(line.id))
  expect ticked.map(line => Text(line.load.name)) == @ticked.map(name)
  expect not list.staying_on.any(line => shown_off.has(line.id))
}

test "whatever happens, the steps, what's due, the ticks and the edition follow the model" (
  links: [(Position, Position); 3],
  picks: [Position; 4],
  figure: Supply,
  offers: [Position; 2],
  later_links: [(Position, Position); 2],
  events: [Event; 25],
) with scenarios {
  set_time_limit(5m)
  play(() => {
    tech = signed_in("tech")
    var model = Model {}
    for n in 0..6 { model.follow(tech, :add_or_remove(n)) }
    for (from, to) in links { model.follow(tech, :toggle_need(from, to)) }
    opening: List<Event> = [
      :set_capacity(12),
      :set_kind(5, :essential),
      :agree(picks),
      :enter(figure),
      :tick_everything,
    ]
    for event in opening { model.follow(tech, event) }
    model.expect_list(tech)

    // A need between two picks is what holds an offer back, or puts two picks in one step.
    rewiring = if model.picks.is_empty() {
      []
    } else {
      later_links.map(((from, to)) => Event.toggle_need(model.pick_at(from), model.pick_at(to)))
    }

    for event in offers.map(turn => Event.offer(turn)) + rewiring + events {
      (earlier, printed) = (copy model, list_for(tech))
      model.follow(tech, event)
      model.expect_list(tech)

      // A copy is out of date after anything but a tick, and is otherwise just the same.
      if Model { ..model, ticked: [] } == Model { ..earlier, ticked: [] } {
        expect list_for(tech) == printed
      } else {
        expect list_for(tech).edition > printed.edition
      }
    }
  })
}
