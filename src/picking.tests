// Most of these call the server directly, as anyone could.
import calls { Edit }
import tasks
import test_tabs { css, in_row, role }
import server/scenarios { anonymous, kill, wait }
import ./account { signed_in }
import ./board
import ./fixtures/requests { load_named, set_capacity, starting }
import ./fixtures/small_station { set_up_small_station, start_small_picking }
import ./loads
import ./main { play }
import ./people { invited }

with scenarios

test "only the person whose turn it is can pick or pass, and the order reverses" {
  play(() => {
    (tech, ann, bo, cy) = start_small_picking()
    gym = load_named(ann, "Gym").id
    for other in [copy tech, copy bo, copy cy] {
      expect other.send(Server.picking.pick(1, 0, gym)) fails e
        and e.message == "It isn't your turn."
      expect other.send(Server.picking.pass(1, 0)) fails e and e.message == "It isn't your turn."
    }

    expect anonymous().send(Server.picking.pass(1, 0)) fails e and e.kind is :signed_out
    expect bo.send(Server.picking.pass(1, 1)) fails e and e.message == "It isn't your turn."
    ann.send(Server.picking.pass(1, 0))
    bo.send(Server.picking.pick(1, 1, gym))
    for i, person in [copy cy, cy, bo, copy ann] { person.send(Server.picking.pass(1, 2 + i)) }
    expect ann.send(Server.picking.pass(1, 6)) fails e and e.message == "The picking has ended."
  })
}

test "presses that race from several devices use just one of two turns in a row" {
  play(() => {
    simulate(only: [], () => {
      (_, ann, bo, cy) = start_small_picking()
      requests.pick(ann, "Gym", turn: 0)
      bo.send(Server.picking.pass(1, 1))
      cinema = Server.picking.pick(1, 2, load_named(cy, "Cinema").id)
      presses = [Server.picking.pass(1, 2), Server.picking.pass(1, 2), cinema]
      replies = tasks.map_index(presses.size, i => cy.post_call(presses[i]))
      expect replies.count(reply => reply.status() == 200) == 1
      expect replies.count(reply => reply.contains("That turn has already been taken.")) == 2
      cy.send(Server.picking.pass(1, 3))
    })
  })
}

test "a turn that's sent again after a restart is taken once" {
  play(() => {
    (_, ann, bo, _) = start_small_picking()
    same_call = ann.with_header("idempotency-key", "k1")
    same_call.send(Server.picking.pass(1, 0))
    kill()
    scenarios.start([])
    same_call.send(Server.picking.pass(1, 0))
    bo.send(Server.picking.pass(1, 1))
  })
}

test "the station can't change until a technician calls the picking off" {
  play(() => {
    (tech, ann, _, _) = start_small_picking()
    gym = load_named(tech, "Gym")
    locked = "The crew are picking"
    expect tech.post_call(Server.loads.add(gym.load)).contains(locked)
    expect tech.post_call(Server.loads.update(gym.id, Edit.of(gym.load, gym.load))).contains(locked)
    expect tech.post_call(Server.loads.remove(Seen.of(gym))).contains(locked)
    expect tech.post_call(Server.generator.set_capacity(Edit.of(10_000, 1))).contains(locked)

    expect ann.send(Server.picking.call_off(1)) fails e and e.kind is :forbidden
    tech.send(Server.picking.call_off(1))
    expect tech.send(Server.picking.call_off(1)) fails e and e.message.contains("already ended")
    expect ann.send(Server.picking.pass(1, 0)) fails e and e.message == "The picking has ended."
    tech.send(Server.loads.remove(Seen.of(gym)))
  })
}

test "a picking needs a capacity and loads" {
  play(() => {
    (tech, (_, ann_id)) = (signed_in("tech"), invited("Ann"))
    expect tech.send(starting(tech, [ann_id])) fails e and e.message.contains("capacity first")
    set_capacity(tech, 1)
    expect tech.send(starting(tech, [ann_id])) fails e and e.message.contains("loads first")
  })
}

test "a technician starts one picking, with people who can sign in" {
  play(() => {
    (tech, (ann, ann_id), (_, bo_id)) = (set_up_small_station(), invited("Ann"), invited("Bo"))
    tech.send(Server.people.set_disabled(bo_id, true))
    tech.send(Server.people.invite("Cy", "cy@example.com", :crew))
    for id in [bo_id, people.id_of(tech, "Cy"), "nobody"] {
      expect tech.send(starting(tech, [id])) fails e and e.message.contains("can't sign in")
    }

    expect tech.send(starting(tech, [ann_id, ann_id])) fails e and e.message.contains("twice")
    call = starting(tech, [ann_id])
    expect ann.send(call) fails e and e.kind is :forbidden
    tech.send(call)
    expect tech.send(call) fails e and e.message == "A picking has already started."
    ann.send(Server.picking.pass(1, 0))
    expect tech.send(call) fails e and e.code == "changed_elsewhere"
  })
}

test "drawing lots gives everyone one place, and anyone can come first" {
  play(() => {
    (tech, ids) = (set_up_small_station(), ["Ann", "Bo", "Cy"].map(name => invited(name).1))
    var firsts = Set<Text>()
    for number in 1..=40 {
      tech.send(starting(tech, ids, draws_lots: true))
      lineup = tech.send(Server.board.latest())?.lineup else panic("the picking has started")
      expect lineup.rounds[0].seats.map(seat => seat.person).sorted() == ["Ann", "Bo", "Cy"]
      firsts.add(lineup.current.person)
      tech.send(Server.picking.call_off(number))
    }

    expect firsts.size == 3
  })
}

// ## Through the page

test "a technician chooses who picks and in what order, and then calls it off" with test_tabs {
  play(() => {
    (tech, (ann, _), _) = (set_up_small_station(), invited("Ann"), invited("Bo"))
    (tab, anns) = (tech.open_tab("/"), ann.open_tab("/"))
    expect not anns.is_visible("3. Start a picking")
    tab.click("3. Start a picking")
    tab.click(role(:checkbox, "Technician"))
    tab.click("Draw lots")
    tab.press_in(in_row("Bo", css("button")), "enter")
    tab.press("arrowup")
    tab.press("enter")
    tab.click("Start with 2 people")
    expect tab.texts(css(".rounds li")) == ["Bo", "Ann", "Ann", "Bo"]
    expect not tech.open_tab("/loads").is_visible("Add a load")

    wait(15s)
    expect anns.is_visible("It's Bo's turn") and not anns.is_visible("Call off")
    tab.click("Call off")
    tab.click("Call it off")
    expect tab.is_visible("Plan 1 was called off")
    expect tech.open_tab("/loads").is_visible("Add a load")
  })
}

test "by default the page has lots drawn, among those who can sign in" with test_tabs {
  play(() => {
    (tech, _, (_, bo_id)) = (set_up_small_station(), invited("Ann"), invited("Bo"))
    tech.send(Server.people.set_disabled(bo_id, true))
    tech.send(Server.people.invite("Cy", "cy@example.com", :crew))
    tab = tech.open_tab("/start")
    tab.click("Start with 2 people")
    expect tab.texts(css(".rounds li")).sorted() == ["Ann", "Ann", "You", "You"]
    expect tab.texts(css(".log p")) == ["Technician had lots drawn"]
  })
}
