// Requests that overlap or meet a fault. The technician is the whole crew, so every turn is theirs,
// and only its number can stop a second press.
import calls { Edit, ExportCall, Seen }
import tasks
import server/scenarios { Reply, TestClient }
import ../share/load { Load }
import ./account { signed_in }
import ./board { Board }
import ./fixtures/requests { enter_shortfall, load_named, set_capacity, starting }
import ./generator
import ./loads
import ./main { play }
import ./people { id_of, invited }
import ./picking
import ./shortfall
import ./step_offers
import ./switch_off
import ./ticks

with scenarios

// Returns the technician, and the ids of three comforts of 100 W. There's room for two.
fn tiny_station() -> (TestClient, List<Text>) {
  tech = signed_in("tech")
  ids = ["Gym", "Sauna", "Cinema"].map(name => tech.send(Server.loads.add(Load {
    name,
    watts: 100,
    place: "Annex",
  })))

  set_capacity(tech, 200)
  (tech, ids)
}

fn tiny_picking() -> (TestClient, List<Text>) {
  (tech, ids) = tiny_station()
  tech.send(starting(tech, [id_of(tech, "tech")]))
  (tech, ids)
}

fn board_of(person: TestClient) -> Board { person.send(Server.board.numbered(1)) }

// Sends two requests at once, and returns their replies.
// The test is run in many orders. The second is from the same person, unless there's a `rival`.
fn race<A: Owned, B: Owned>(
  person: TestClient,
  first: ExportCall<A>,
  second: ExportCall<B>,
  rival: TestClient? = none,
) -> List<Reply> {
  other = rival else person
  simulate(only: [], () => tasks.map_index(2, i => if i == 0 {
    person.post_call(first)
  } else {
    other.post_call(second)
  }))
}

test "of several picks for one turn, just the one that's accepted is saved" {
  play(() => {
    (tech, ids) = tiny_picking()
    replies =
      simulate(only: [], () => tasks.map(ids, id => tech.post_call(Server.picking.pick(1, 0, id))))
    winner = replies.find_where(reply => reply.status() == 200) else panic("none was accepted")
    expect replies.count(reply => reply.contains("That turn has already been taken.")) == 2
    expect board_of(tech).turns.map(turn => turn.picked?.comfort.id) == [some(ids[winner])]
  })
}

test "if the last pick races with calling off, there's a list only if the pick won" {
  play(() => {
    (tech, ids) = tiny_picking()
    tech.send(Server.picking.pick(1, 0, ids[0]))
    replies = race(tech, Server.picking.pick(1, 1, ids[1]), Server.picking.call_off(1))
    (winner, loser) = if tech.send(Server.switch_off.in_force()) is none { (1, 0) } else { (0, 1) }
    expect replies[winner].status() == 200 and replies[loser].contains("ended")
  })
}

test "a picking can't start on a capacity that's being changed" {
  play(() => {
    (tech, _) = tiny_station()
    start = starting(tech, [id_of(tech, "tech")])
    lower = Server.generator.set_capacity(Edit.of(200, 100))
    replies = race(tech, start, lower)
    (planned, capacity) =
      (tech.send(Server.board.latest())?.capacity, tech.send(Server.generator.budget()).capacity)
    if replies[0].status() == 200 {
      expect replies[1].contains("The crew are picking") and planned == 200 and capacity == 200
    } else {
      expect replies[0].contains("changed_elsewhere") and planned is none and capacity == 100
    }
  })
}

test "a pick that's pressed again after any fault takes one turn, and isn't lost" {
  play(() => {
    (tech, ids) = tiny_picking()
    press = Server.picking.pick(1, 0, ids[0])
    was_confirmed = simulate(() => {
      tech.send(press) catch _ { return false }
      true
    })

    if was_confirmed { expect board_of(tech).turns.size == 1 }
    _ = tech.post_call(press)
    expect board_of(tech).turns.size == 1 and board_of(tech).spare_watts == 100
  })
}

test "if a tick races with its load's move, the load doesn't show as off" {
  play(() => {
    (tech, _) = tiny_picking()
    tech.send(Server.picking.pass(1, 0))
    gym = load_named(tech, "Gym")
    tick = Server.ticks.set(gym.id, 1, true, gym.load.spot())
    move = Server.loads.update(gym.id, Edit.of(gym.load, Load { ..gym.load, breaker: "A9" }))
    replies = race(tech, tick, move)
    expect replies[0].status() == 200 or replies[0].contains("Gym has moved.")
    expect replies[1].status() == 200 and tech.send(Server.ticks.list()).is_empty()
  })
}

// The sauna's step is due.
fn tiny_shortfall() -> (TestClient, List<Text>) {
  (tech, ids) = tiny_picking()
  for turn in 0..2 { tech.send(Server.picking.pick(1, turn, ids[turn])) }
  enter_shortfall(tech, 100)
  (tech, ids)
}

test "if a tick races with its step's ceasing to be due, it isn't there when that's due again" {
  play(() => {
    (tech, ids) = tiny_shortfall()
    (tick, raise) = (Server.ticks.set(ids[1], 1, true), Server.shortfall.enter(Edit.of(100, 200)))
    replies = race(tech, tick, raise)
    expect replies[0].status() == 200 or replies[0].contains("isn't on the switch-off list")
    enter_shortfall(tech, 100)
    expect replies[1].status() == 200 and tech.send(Server.ticks.list()).is_empty()
  })
}

// Gives the ids of the picks that are marked as offered, in the steps' order.
fn offered_ids(person: TestClient) -> List<Text> {
  list = person.send(Server.switch_off.in_force()) else panic("a plan has been agreed")
  list.steps.filter_map(step => step.pick).filter(pick => pick.is_offered).map(pick => pick.load_id)
}

test "offers that are sent together, and twice, each count once" {
  play(() => {
    (tech, ids) = tiny_shortfall()
    replies = simulate(
      only: [],
      () => tasks.map_index(4, i => tech.post_call(Server.step_offers.offer(1, ids[i % 2]))),
    )
    expect replies.all(reply => reply.status() == 200)
    expect offered_ids(tech).sorted() == ids[..2].sorted()
  })
}

test "if an offer races with the shortfall's end, it isn't there in the next one" {
  play(() => {
    (tech, ids) = tiny_shortfall()
    seen = Seen.of(tech.send(Server.shortfall.current()) else panic("there's a shortfall"))
    replies = race(tech, Server.step_offers.offer(1, ids[0]), Server.shortfall.end(seen))
    expect replies[0].status() == 200 or replies[0].contains("There's no shortfall now.")
    enter_shortfall(tech, 100)
    expect replies[1].status() == 200 and offered_ids(tech).is_empty()
  })
}

test "if a tick races with an offer that spares its load, it isn't there when that's taken back" {
  play(() => {
    (tech, ids) = tiny_shortfall()
    replies = race(tech, Server.ticks.set(ids[1], 1, true), Server.step_offers.offer(1, ids[0]))
    expect replies[0].status() == 200 or replies[0].contains("isn't on the switch-off list")
    tech.send(Server.step_offers.take_back(1, ids[0]))
    expect replies[1].status() == 200 and tech.send(Server.ticks.list()).is_empty()
  })
}

test "if one technician changes a shortfall as another ends it, just one of them is accepted" {
  play(() => {
    ((tech, _), (ann, _)) = (tiny_shortfall(), invited("Ann", :technician))
    seen = Seen.of(ann.send(Server.shortfall.current()) else panic("there's a shortfall"))
    change = Server.shortfall.enter(Edit.of(100, 50))
    replies = race(tech, change, Server.shortfall.end(seen), rival: ann)
    figure = tech.send(Server.shortfall.current())?.watts
    expect figure is none or figure == 50
    expect replies[if figure is none { 0 } else { 1 }].contains("changed_elsewhere")
    expect replies.count(reply => reply.status() < 300) == 1
  })
}

test "if two technicians remove each other at once, one is left" {
  play(() => {
    ((ann, ann_id), tech) = (invited("Ann", :technician), signed_in("tech"))
    against_ann =
      each(Server.people.set_role(ann_id, :crew), Server.people.set_disabled(ann_id, true))
    against_tech = Server.people.set_disabled(id_of(tech, "tech"), true)
    replies = race(tech, against_ann, against_tech, rival: ann)
    winner = replies.find_where(reply => reply.status() == 200) else panic("none was accepted")
    expect replies.count(reply => reply.status() == 200) == 1
    expect [tech, ann][winner].send(Server.account.is_technician())
  })
}
