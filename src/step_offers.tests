import test_tabs { BrowserTab, css }
import server/scenarios { TestClient, kill, start, wait }
import ../share/load { Load }
import ./fixtures/example_station {
  add_reading_lamp, agree_example, example_steps, make_example_picks, start_example_plan_2,
}
import ./fixtures/requests {
  add_need, change_load, end_shortfall, enter_shortfall, offer, pick, remove_load, take_back,
  tick_off,
}
import ./fixtures/screens { due_on, steps_on }
import ./main { play }
import ./picking

with scenarios, test_tabs

const laundry_first: List<Text> = [
  "1. Laundry, picked by Ann: Laundry, Hot water tank. That leaves 30.75 kW on.",
  "2. Gym, picked by Bo: Gym. That leaves 29.45 kW on.",
  "3. Video calls home, picked by Bo: Satellite dish, Wi-Fi, Video calls home. "
    + "That leaves 28.55 kW on.",
  example_steps[3],
]

// The example's list, with three steps due.
fn short_of_power() -> (TestClient, TestClient, TestClient) {
  (tech, ann, bo) = agree_example()
  enter_shortfall(tech, 31_000)
  (tech, ann, bo)
}

fn steps_for(person: TestClient) -> List<Text> { steps_on(person.open_tab("/switch-off")) }

// Gives the numbers of the steps that have such a part.
fn steps_with(tab: BrowserTab, part: Str) -> List<Int> {
  numbers = List.filled_by(tab.count(css(".step")), i => i + 1)
  numbers.filter(number => tab.is_visible(css(".step:nth-child({number}) {part}")))
}

test "an offered step goes first, for everyone and after a restart" {
  play(() => {
    (_, ann, bo) = short_of_power()
    (tab, phone) = (ann.open_tab("/switch-off"), bo.open_tab("/switch-off", browser: "phone"))
    expect due_on(tab) == ["1", "2", "3"]
    tab.click("Give this up first")
    if each(false, true) {
      kill()
      start([])
      tab.reload()
    }

    wait(30s)
    for shown in [tab, phone] {
      expect steps_on(shown) == laundry_first and due_on(shown) == ["1"]
      expect steps_with(shown, ".offered") == [1] and shown.is_visible("Offered")
      expect shown.texts(css(".staying-on b")).has("Gym")
      expect shown.is_visible("0 of 8 ticked off, with 16.75 kW to go.")
    }
  })
}

test "a printout has the new order and the mark, and no buttons" {
  play(() => {
    (_, ann, bo) = short_of_power()
    offer(ann, "Laundry")
    tab = each(ann, bo).open_tab("/switch-off")
    tab.set_printing(true)
    expect steps_on(tab) == laundry_first and steps_with(tab, ".offered") == [1]
    expect steps_with(tab, "button").is_empty()
  })
}

test "in a shortfall, everyone has a button on the steps for their own picks" {
  play(() => {
    (tech, ann, bo) = agree_example()
    tabs = [tech, ann, bo].map(person => person.open_tab("/switch-off"))
    expect tabs.all(tab => steps_with(tab, "button").is_empty())
    enter_shortfall(tech, 31_000)
    wait(5s)
    expect tabs.map(tab => steps_with(tab, "button")) == [[4], [3], [1, 2]]
    tabs[1].click("Give this up first")
    wait(5s)
    expect tabs.map(tab => steps_with(tab, "button")) == [[4], [1], [2, 3]]
    expect tabs.map(tab => tab.is_visible("Take it back")) == [false, true, false]
    expect tabs[1].is_focused("Take it back")
  })
}

test "a double click offers one step, whatever the network does" {
  play(() => {
    (_, _, bo) = short_of_power()
    tab = bo.open_tab("/switch-off")
    number = each(1, 2)
    tab.set_network(each(:ok, :lost_reply(1), :late_request(2s), :repeat(5s)))
    tab.double_click(css(".step:nth-child({number}) button"))
    wait(45s)
    expect steps_with(tab, ".offered") == [1]
    expect steps_on(tab)[0].starts_with(if number == 1 { "1. Gym" } else { "1. Video calls" })
  })
}

test "offers go in the order that they were made, and a repeat changes nothing" {
  play(() => {
    (tech, ann, bo) = agree_example()
    enter_shortfall(tech, 35_100)
    tab = bo.open_tab("/switch-off")
    expect due_on(tab) == ["1"] and steps_on(tab) == example_steps
    offer(bo, "Video calls home")
    offer(ann, "Laundry")
    if each(false, true) { offer(bo, "Video calls home") }
    wait(5s)
    calls_home = "Video calls home, picked by Bo: Satellite dish, Wi-Fi, Video calls home."
    expect steps_on(tab) == [
      "1. {calls_home} That leaves 35.05 kW on.",
      "2. Laundry, picked by Ann: Laundry, Hot water tank. That leaves 29.85 kW on.",
      "3. Gym, picked by Bo: Gym. That leaves 28.55 kW on.",
      example_steps[3],
    ]
    expect due_on(tab) == ["1"] and tab.is_visible("0 of 9 ticked off, with 12.45 kW to go.")

    for _ in 0..2 {
      take_back(bo, "Video calls home")
      expect steps_for(ann) == laundry_first
    }

    offer(bo, "Video calls home")
    wait(5s)
    expect due_on(tab) == ["1"]
      and steps_on(tab) == [
        laundry_first[0],
        "2. {calls_home} That leaves 29.85 kW on.",
        "3. Gym, picked by Bo: Gym. That leaves 28.55 kW on.",
        example_steps[3],
      ]
  })
}

test "the ticks follow the new order" {
  play(() => {
    (_, ann, _) = short_of_power()
    tab = ann.open_tab("/switch-off")
    for name in ["Sauna", "Gym", "Laundry"] { tab.click("{name} is off") }
    offer(ann, "Laundry")
    wait(5s)
    expect tab.is_visible("2 of 8 ticked off, with 8.55 kW to go.")
    expect tick_off(ann, "Gym") fails e and e.message == "That load isn't on the switch-off list."

    tab.click("Take it back")
    expect steps_with(tab, ".offered").is_empty()
    expect steps_on(tab) == example_steps and not tab.is_checked("Gym is off")
    expect tab.is_visible("2 of 12 ticked off, with 10.75 kW to go.")
  })
}

test "an offer needs a shortfall, and only whoever made the pick can make it or take it back" {
  play(() => {
    (tech, ann, bo) = agree_example()
    expect offer(ann, "Laundry") fails e and e.message == "There's no shortfall now."
    enter_shortfall(tech, 31_000)
    for name in ["Gym", "Sauna", "Hot water tank"] {
      expect offer(ann, name) fails e and e.kind is :forbidden
    }

    for other in [bo, tech] {
      expect offer(other, "Laundry") fails e and e.kind is :forbidden
    }

    expect steps_for(ann) == example_steps
    offer(ann, "Laundry")
    for other in [bo, tech] {
      expect take_back(other, "Laundry") fails e and e.kind is :forbidden
    }

    expect steps_for(ann) == laundry_first
  })
}

test "an offer lasts through a change of figure, and ends for good with the shortfall" {
  play(() => {
    (tech, ann, _) = short_of_power()
    offer(ann, "Laundry")
    enter_shortfall(tech, 30_000)
    tab = ann.open_tab("/switch-off")
    expect steps_on(tab) == laundry_first and due_on(tab) == ["1", "2"]
    expect tab.is_visible("0 of 9 ticked off, with 18.05 kW to go.")

    end_shortfall(tech)
    expect steps_for(ann) == example_steps
    enter_shortfall(tech, 31_000)
    wait(5s)
    expect steps_on(tab) == example_steps and due_on(tab) == ["1", "2", "3"]
    expect not tab.is_visible("Offered")
  })
}

test "an offer lasts through a picking, and ends when another list is agreed" {
  play(() => {
    (tech, ann, bo) = short_of_power()
    offer(ann, "Laundry")
    start_example_plan_2(tech)
    expect steps_for(ann) == laundry_first
    make_example_picks(2, tech, ann, bo)
    expect offer(ann, "Laundry") fails e and e.message.contains("in force now")
    tab = ann.open_tab("/switch-off")
    expect steps_on(tab) == example_steps and due_on(tab) == ["1", "2", "3"]
    expect not tab.is_visible("Offered")

    offer(ann, "Laundry", plan_number: 2)
    expect take_back(ann, "Laundry") fails e and e.message.contains("in force now")
    expect steps_for(ann) == laundry_first
  })
}

test "an offer can be made during a picking, and outlasts one that's called off" {
  play(() => {
    (tech, ann, _) = short_of_power()
    start_example_plan_2(tech)
    pick(tech, "Sauna", turn: 0, plan_number: 2)
    expect offer(tech, "Sauna", plan_number: 2) fails e and e.message.contains("in force now")
    offer(ann, "Laundry")
    tech.send(Server.picking.call_off(2))
    expect steps_for(ann) == laundry_first
  })
}

test "what nobody picked stays first" {
  play(() => {
    (tech, ann, bo) = short_of_power()
    add_reading_lamp(tech)
    offer(ann, "Laundry")
    tab = ann.open_tab("/switch-off")
    expect due_on(tab) == ["1", "2"]
      and steps_on(tab)[..2] == [
        "1. Nobody picked these: Reading lamp. That leaves 35.95 kW on.",
        "2. Laundry, picked by Ann: Laundry, Hot water tank. That leaves 30.75 kW on.",
      ]
    for person in [tech, ann, bo] {
      expect not steps_with(person.open_tab("/switch-off"), "button").has(1)
    }
  })
}

test "an offered step leaves behind the loads that other picks need" {
  play(() => {
    (tech, ann, _) = short_of_power()
    offer(tech, "Greenhouse")
    tab = ann.open_tab("/switch-off")
    expect tab.count(css(".danger")) == 0
      and steps_on(tab) == [
        "1. Greenhouse, picked by Technician: Greenhouse. That leaves 33.55 kW on.",
        "2. Gym, picked by Bo: Annex ventilation, Gym. That leaves 31.65 kW on.",
        "3. Video calls home, picked by Bo: Satellite dish, Wi-Fi, Video calls home. "
          + "That leaves 30.75 kW on.",
        "4. Laundry, picked by Ann: Laundry, Water pump, Hot water tank. That leaves 24.45 kW on.",
      ]
  })
}

test "someone else's pick doesn't move ahead when the step that it's in is offered" {
  play(() => {
    (tech, ann, _) = short_of_power()
    add_need(tech, "Greenhouse", "Gym")
    expect steps_for(ann)[2].contains("Annex ventilation, Greenhouse, Gym, Water pump.")
    offer(tech, "Greenhouse")
    expect steps_for(ann) == [
      "1. Greenhouse, picked by Technician: Greenhouse. That leaves 33.55 kW on.",
      "2. Video calls home, picked by Bo: Satellite dish, Wi-Fi, Video calls home. "
        + "That leaves 32.65 kW on.",
      "3. Laundry, picked by Ann: Laundry, Water pump, Hot water tank. That leaves 26.35 kW on.",
      "4. Gym, picked by Bo: Annex ventilation, Gym. That leaves 24.45 kW on.",
    ]
  })
}

test "an offered pick that another pick needs stays on for it, and can be taken back" {
  play(() => {
    (tech, ann, bo) = short_of_power()
    add_need(tech, "Gym", "Laundry")
    tab = ann.open_tab("/switch-off")
    tab.click("Give this up first")
    expect tab.count(css(".danger")) == 0
      and steps_on(tab) == [
        "1. Gym, picked by Bo: Gym, Laundry, Hot water tank. That leaves 29.45 kW on.",
        "2. Video calls home, picked by Bo: Satellite dish, Wi-Fi, Video calls home. "
          + "That leaves 28.55 kW on.",
        "3. Greenhouse, picked by Technician: Annex ventilation, Greenhouse, Water pump. "
          + "That leaves 24.45 kW on.",
      ]
    held = css(".held-offer :is(h3, .badge, button)")
    expect tab.texts(held) == ["Laundry, picked by Ann", "Offered", "Take it back"]
    expect bo.open_tab("/switch-off").texts(held) == ["Laundry, picked by Ann", "Offered"]

    tab.click("Take it back")
    expect steps_on(tab) == example_steps and tab.count(held) == 0
  })
}

test "an offered pick can be made essential, or removed" {
  play(() => {
    (tech, ann, _) = short_of_power()
    offer(ann, "Laundry")
    change_load(tech, "Laundry", load => Load { ..load, kind: :essential })
    tab = ann.open_tab("/switch-off")
    expect tab.texts(css(".held-offer h3")) == ["Laundry, picked by Ann"]
    expect tab.texts(css(".staying-on b")).has("Laundry") and due_on(tab) == ["1", "2", "3"]

    change_load(tech, "Laundry", load => Load { ..load, kind: :comfort })
    wait(5s)
    expect steps_on(tab) == laundry_first and tab.count(css(".held-offer")) == 0

    remove_load(tech, "Laundry")
    wait(5s)
    expect steps_on(tab)[0] == "1. Nobody picked these: Hot water tank. That leaves 30.75 kW on."
    expect not tab.is_visible("Offered")
  })
}

test "a screen that still shows an earlier list can't make an offer" {
  play(() => {
    (tech, ann, bo) = short_of_power()
    tab = ann.open_tab("/switch-off")
    tab.set_network(:offline)
    start_example_plan_2(tech)
    make_example_picks(2, tech, ann, bo)
    tab.click("Give this up first")
    tab.set_network(:ok)
    wait(15s)
    expect tab.has_text(css("body"), "That isn't the list that's in force now.")
    expect steps_for(ann) == example_steps
  })
}

test "when every pick is offered, a shared load goes off with the last pick that needs it" {
  play(() => {
    (tech, ann, bo) = short_of_power()
    offer(tech, "Greenhouse")
    offer(bo, "Gym")
    offer(ann, "Laundry")
    offer(bo, "Video calls home")
    tab = ann.open_tab("/switch-off")
    expect steps_on(tab) == [
      "1. Greenhouse, picked by Technician: Greenhouse. That leaves 33.55 kW on.",
      "2. Gym, picked by Bo: Annex ventilation, Gym. That leaves 31.65 kW on.",
      "3. Laundry, picked by Ann: Laundry, Water pump, Hot water tank. That leaves 25.35 kW on.",
      "4. Video calls home, picked by Bo: Satellite dish, Wi-Fi, Video calls home. "
        + "That leaves 24.45 kW on.",
    ]
    expect steps_with(tab, ".offered") == [1, 2, 3, 4] and due_on(tab) == ["1", "2", "3"]
    expect tab.is_visible("0 of 12 ticked off, with 22.15 kW to go.")
  })
}
