// Taking turns on the page.
import test_tabs { BrowserTab, css }
import server/scenarios { TestClient, wait }
import ./board
import ./fixtures/requests { pick }
import ./fixtures/small_station { start_small_picking }
import ./main { play }
import ./picking

with scenarios, test_tabs

fn banner(tab: BrowserTab) -> Text { tab.texts(css(".banner hgroup > *")).join(". ") }

fn turn_count(person: TestClient) -> Int { person.send(Server.board.latest())?.turns.size else 0 }

// Ann picks the gym and Bo passes, so Cy has the next two turns.
fn cy_at_the_bend() -> TestClient {
  (_, ann, bo, cy) = start_small_picking()
  pick(ann, "Gym", turn: 0)
  bo.send(Server.picking.pass(1, 1))
  cy
}

test "everyone sees whose turn it is, and only that person gets the buttons" {
  play(() => {
    (tech, ann, bo, cy) = start_small_picking()
    [techs, anns, bos, cys] = [tech, ann, bo, cy].map(person => person.open_tab("/")) else never
    expect banner(anns) == "It's your turn. Pick one comfort to keep on."
    expect banner(bos) == "It's Ann's turn. You're next."
    expect banner(cys) == "It's Ann's turn. You're up in 2 turns."
    expect banner(techs) == "It's Ann's turn. You aren't taking part, but you can watch."
    expect not bos.is_visible("Pick Gym") and not bos.is_visible("Pass")
    expect anns.is_visible("Your turn") and not bos.is_visible("Your turn")

    anns.click("Pick Gym")
    anns.click("Keep it on")
    wait(15s)
    bos.click("Pass")
    bos.click("Yes, pass")
    wait(15s)
    expect banner(cys).ends_with("The next turn is yours too.")
    expect bos.texts(css(".rounds li")) == ["Ann", "You", "Cy", "Cy", "You", "Ann"]
    expect bos.texts(css(".rounds .taken")) == ["Ann", "You"]
    expect bos.texts(css(".rounds [aria-current]")) == ["Cy"]
    expect cys.texts(css(".log p")) == ["Bo passed", "Ann picked Gym", "Technician set the order"]
    expect cys.texts(css(".log small")) == ["Round 1 · now", "Round 1 · now", "Start · now"]

    cys.click("Pass")
    cys.click("Yes, pass")
    expect cys.texts(css(".rounds > span")) == ["Round 2", "Round 3"]
    expect cys.texts(css(".rounds li")) == ["You", "Bo", "Ann", "Ann", "Bo", "You"]

    cys.click("Pass")
    cys.click("Yes, pass")
    expect cys.texts(css(".log small"))[..2] == ["Round 2 · now", "Round 1 · now"]
  })
}

test "before a pick, its picker sees what it brings and what it would squeeze out" {
  play(() => {
    tab = start_small_picking().1.open_tab("/")
    tab.click("Pick Greenhouse")
    expect tab.texts(css("dialog .number")) == ["1.5 kW", "700 W", "800 W"]
    expect tab.texts(css("dialog li")).map(line => line.contains("Needed too"))
      == [false, true, true]

    // The coffee costs 2.7 kW now, but it shares the pump and the melter, so it would still fit.
    expect tab.texts(css("dialog p")) == [
      "That takes 3 kW, and leaves 2.5 kW spare. A pick can't be undone.",
      "There would be no room left for Sauna.",
    ]
    tab.click("Cancel")
    expect tab.is_visible("It's your turn")
  })
}

test "a double click takes one of two turns in a row, whatever the network does" {
  play(() => {
    cy = cy_at_the_bend()
    tab = cy.open_tab("/")
    (opener, answer) = each(("Pass", "Yes, pass"), ("Pick Cinema", "Keep it on"))
    tab.click(opener)
    tab.set_network(each(:ok, :lost_reply(1), :late_request(2s), :repeat(5s)))
    tab.double_click(answer)
    wait(45s)
    tab.press("enter")
    expect turn_count(cy) == 3
  })
}

test "a question that's been left open on another device can't take the next turn" {
  play(() => {
    cy = cy_at_the_bend()
    (laptop, phone) = (cy.open_tab("/"), cy.open_tab("/", browser: "phone"))
    laptop.click("Pick Coffee")
    phone.click("Pass")
    pick(cy, "Cinema", turn: 2)
    wait(15s)
    expect not laptop.is_visible("Keep it on")
    phone.click("Yes, pass")
    expect phone.has_text(css("body"), "That turn has already been taken.") and turn_count(cy) == 3
  })
}

test "the last person to pass is warned that it ends the picking" {
  play(() => {
    (_, ann, bo, cy) = start_small_picking()
    for (person, is_last) in [(ann, false), (bo, false), (cy, true)] {
      tab = person.open_tab("/")
      tab.click("Pass")
      expect tab.has_text(css("dialog"), "this ends the picking") == is_last
      tab.click("Yes, pass")
      expect (banner(tab) == "Plan 1 is agreed. Everyone passed on what was left.") == is_last
    }
  })
}

test "someone who passes is warned that the others may use up what's left" {
  play(() => {
    (_, ann, bo, cy) = start_small_picking()
    tab = ann.open_tab("/")
    tab.click("Pass")
    warning = tab.texts(css("dialog p"))
    tab.click("Yes, pass")
    pick(bo, "Sauna", turn: 1)
    pick(cy, "Gym", turn: 2)
    pick(cy, "Cinema", turn: 3)
    wait(15s)
    expect banner(tab) == "Plan 1 is agreed. Nothing else would fit."
    expect warning
      == ["This could be your last turn, if the others use up what's left or everyone passes."]
  })
}
