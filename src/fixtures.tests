// The stations that the scenes share.
import calls { Edit, ExportCall, Seen }
import server/scenarios { TestClient }
import ../share/load { Load, Watts }
import ./account { signed_in }
import ./example
import ./loads { ListedLoad }
import ./people { id_of, invited }
import ./picking
import ./plan { Crew }
import ./generator
import ./shortfall
import ./step_offers
import ./ticks

// Each load's needs are given by name, and come before it. The essentials draw 4,500 W with the
// fuel pump. The water pump and the melter add 1,500 W to whichever pick needs them first.
pub const small_station: List<Load> = [
  Load { name: "Fuel pump", watts: 500, place: "Plant", kind: :support },
  Load { name: "Heating", watts: 4_000, place: "Plant", kind: :essential, needs: ["Fuel pump"] },
  Load { name: "Melter", watts: 800, place: "Plant", kind: :support, breaker: "P10" },
  Load {
    name: "Water pump",
    watts: 700,
    place: "Plant",
    kind: :support,
    breaker: "P2",
    needs: ["Melter"],
  },
  Load { name: "Greenhouse", watts: 1_500, place: "Annex", needs: ["Water pump"] },
  Load { name: "Coffee", watts: 1_200, place: "Galley", needs: ["Water pump"] },
  Load { name: "Gym", watts: 900, place: "Annex", breaker: "A1", needs: ["Heating"] },
  Load { name: "Cinema", watts: 300, place: "Galley" },
  Load { name: "Sauna", watts: 4_000, place: "Annex", breaker: "A2" },
]

// Lists those loads, with a capacity that leaves 5,500 W spare, and returns the technician.
pub fn set_up_station() -> TestClient {
  tech = signed_in("tech")
  var ids = Map<Text, Text>()
  for load in small_station {
    needs = load.needs.map(name => copy ids[name])
    ids[load.name] = tech.send(Server.loads.add(Load { ..load, needs }))
  }

  _ = tech.send(Server.generator.set_capacity(Edit.of(none, 10_000)))
  tech
}

pub fn load_named(person: TestClient, name: Str) -> ListedLoad {
  all_loads = person.send(Server.loads.list())
  all_loads.first_where(listed => listed.load.name == name) else panic("there's no such load")
}

pub fn change_load(tech: TestClient, name: Str, change: fn(Load) -> Load) {
  ListedLoad { id, load } = load_named(tech, name)
  _ = tech.send(Server.loads.update(id, Edit.of(load, change(load))))
}

pub fn add_need(tech: TestClient, name: Str, needed: Str) {
  needed_id = load_named(tech, needed).id
  change_load(tech, name, load => Load { ..load, needs: load.needs + [needed_id] })
}

// The call that starts a picking, from a screen that's up to date.
pub fn starting(tech: TestClient, crew: Crew, draws_lots: Bool = false) -> ExportCall<()> {
  Server.picking.start(Seen.of(tech.send(Server.picking.proposal())), crew, draws_lots)
}

// Starts plan 1. Returns the technician, who isn't taking part, and then Ann, Bo and Cy, who pick
// in that order.
pub fn start_picking() -> (TestClient, TestClient, TestClient, TestClient) {
  tech = set_up_station()
  ((ann, ann_id), (bo, bo_id), (cy, cy_id)) = (invited("Ann"), invited("Bo"), invited("Cy"))
  tech.send(starting(tech, [ann_id, bo_id, cy_id]))
  (tech, ann, bo, cy)
}

// The same, but they go on to pick the sauna, the gym and the cinema, which leaves 300 W spare.
pub fn agree_plan() -> (TestClient, TestClient, TestClient, TestClient) {
  (tech, ann, bo, cy) = start_picking()
  ann.send(Server.picking.pick(1, 0, load_named(ann, "Sauna").id))
  bo.send(Server.picking.pick(1, 1, load_named(bo, "Gym").id))
  cy.send(Server.picking.pick(1, 2, load_named(cy, "Cinema").id))
  (tech, ann, bo, cy)
}

// Agrees plan 1 for the example station, and returns the technician, Ann and Bo. It has 35.95 kW
// on, and six loads of 11.55 kW in all to switch off.
pub fn agree_example() -> (TestClient, TestClient, TestClient) {
  (tech, (ann, ann_id), (bo, bo_id)) = (signed_in("tech"), invited("Ann"), invited("Bo"))
  tech.send(Server.example.load_station())
  tech.send(starting(tech, [id_of(tech, "tech"), ann_id, bo_id]))
  make_example_picks(1, tech, ann, bo)
  (tech, ann, bo)
}

pub fn make_example_picks(plan_number: Int, tech: TestClient, ann: TestClient, bo: TestClient) {
  tech.send(Server.picking.pick(plan_number, 0, load_named(tech, "Greenhouse").id))
  ann.send(Server.picking.pick(plan_number, 1, load_named(ann, "Laundry").id))
  bo.send(Server.picking.pick(plan_number, 2, load_named(bo, "Video calls home").id))
  bo.send(Server.picking.pick(plan_number, 3, load_named(bo, "Gym").id))
}

// Starts another picking in the example's order.
pub fn start_plan_2(tech: TestClient) {
  tech.send(starting(tech, ["tech", "Ann", "Bo"].map(name => id_of(tech, name))))
}

// Changes the example so that a comfort is new, and an essential and the first pick need more.
pub fn add_hot_tub_and_rewire(tech: TestClient) {
  hot_tub = Load { name: "Hot tub", watts: 2_000, place: "Annex", breaker: "A6" }
  _ = tech.send(Server.loads.add(hot_tub))
  add_need(tech, "Hot tub", "Hot water tank")
  add_need(tech, "Surgery", "Satellite dish")
  add_need(tech, "Greenhouse", "Wi-Fi")
}

pub fn add_reading_lamp(tech: TestClient) {
  _ = tech.send(Server.loads.add(Load { name: "Reading lamp", watts: 200, place: "Main block" }))
}

pub fn set_capacity(tech: TestClient, watts: Watts) {
  shown = tech.send(Server.generator.budget()).capacity
  _ = tech.send(Server.generator.set_capacity(Edit.of(shown, watts)))
}

pub fn enter_shortfall(person: TestClient, watts: Int) {
  shown = person.send(Server.shortfall.current())?.watts
  _ = person.send(Server.shortfall.enter(Edit.of(shown, watts)))
}

pub fn end_shortfall(person: TestClient) {
  shown = person.send(Server.shortfall.current()) else return
  person.send(Server.shortfall.end(Seen.of(shown)))
}

pub fn tick_off(person: TestClient, name: Str) {
  person.send(Server.ticks.set(load_named(person, name).id, 1, true))
}

pub fn offer(person: TestClient, name: Str, plan_number: Int = 1) {
  person.send(Server.step_offers.offer(plan_number, load_named(person, name).id))
}

pub fn take_back(person: TestClient, name: Str, plan_number: Int = 1) {
  person.send(Server.step_offers.take_back(plan_number, load_named(person, name).id))
}
