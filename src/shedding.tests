import calls { Edit }
import test_tabs { css }
import server/scenarios { wait }
import ../share/load { Load }
import ./account
import ./fixtures/example_station {
  add_hot_tub_and_rewire, agree_example, example_steps, start_example_plan_2,
}
import ./fixtures/requests { add_need, change_load, enter_shortfall, pick, remove_load }
import ./fixtures/screens { due_on, steps_on }
import ./loads
import ./main { play }
import ./picking

with scenarios, test_tabs

const heading = "If the backup gives less"

test "the list and its printout give up the picks in steps, the latest first" {
  play(() => {
    (_, ann, bo) = agree_example()
    tab = ann.open_tab("/switch-off")
    tab.set_printing(each(false, true))
    expect tab.is_visible(heading) and steps_on(tab) == example_steps and due_on(tab).is_empty()
    expect tab.screen().contains("go down these steps until the backup can carry what's left.")
    expect tab.is_visible("That leaves 34.65 kW on.") and tab.is_visible("Annex A3")
    expect tab.texts(css(".step:first-child .step-line :is(b, small, .number)"))
      == ["Gym", "Annex A3", "1.3 kW"]
    expect tab.texts(css(".step:nth-child(3) :is(small, .number)"))
      == ["Main block M8", "2.2 kW", "Plant room P5", "3 kW"]
    expect tab.texts(css(".staying-on :is(b, small)")).join("|").contains("Surgery|Main block M3")

    _ = bo.send(Server.account.rename(Edit.of("Bo", "Zed")))
    tab.reload()
    expect steps_on(tab) == example_steps.map(step => step.replace("by Bo", "by Zed"))
  })
}

test "the steps follow today's loads, kinds and needs" {
  play(() => {
    (tech, ann, _) = agree_example()
    add_hot_tub_and_rewire(tech)
    tab = ann.open_tab("/switch-off")
    expect tab.count(css(".breaker")) == 6
    expect tab.texts(css(".danger p"))
      == ["Following this list would overload the generator by 1.95 kW."]
    expect steps_on(tab) == [
      "1. Nobody picked these: Hot tub. That leaves 35.95 kW on.",
      "2. Gym, picked by Bo: Gym. That leaves 34.65 kW on.",
      "3. Video calls home, picked by Bo: Video calls home. That leaves 34.55 kW on.",
      "4. Laundry, picked by Ann: Laundry, Hot water tank. That leaves 29.35 kW on.",
      "5. Greenhouse, picked by Technician: Annex ventilation, Greenhouse, Wi-Fi, Water pump. "
        + "That leaves 25.1 kW on.",
    ]

    change_load(tech, "Gym", load => Load { ..load, kind: :essential })
    change_load(tech, "Laundry", load => Load { ..load, name: "Washer" })
    tab.reload()
    expect steps_on(tab) == [
      "1. Nobody picked these: Hot tub. That leaves 35.95 kW on.",
      "2. Video calls home, picked by Bo: Video calls home. That leaves 35.85 kW on.",
      "3. Washer, picked by Ann: Washer, Hot water tank. That leaves 30.65 kW on.",
      "4. Greenhouse, picked by Technician: Greenhouse, Wi-Fi, Water pump. That leaves 27 kW on.",
    ]
  })
}

test "loads that need each other go off together, and a removed pick's needs go first" {
  play(() => {
    (tech, ann, _) = agree_example()
    add_need(tech, "Water pump", "Hot water tank")
    remove_load(tech, "Video calls home")
    expect steps_on(ann.open_tab("/switch-off")) == [
      "1. Nobody picked these: Satellite dish, Wi-Fi. That leaves 35.05 kW on.",
      "2. Gym, picked by Bo: Gym. That leaves 33.75 kW on.",
      "3. Laundry, picked by Ann: Laundry. That leaves 31.55 kW on.",
      "4. Greenhouse, picked by Technician: Annex ventilation, Greenhouse, Water pump, "
        + "Hot water tank. That leaves 24.45 kW on.",
    ]
  })
}

test "a plan in which everyone passes has no steps, and no section for them" {
  play(() => {
    (tech, ann, bo) = agree_example()
    start_example_plan_2(tech)
    for turn, person in [tech, copy ann, bo] { person.send(Server.picking.pass(2, turn)) }
    tab = ann.open_tab("/switch-off")
    expect tab.is_visible("Plan 2, agreed on Mar 1, 2027") and not tab.is_visible(heading)
  })
}

test "the fewest steps that fit the figure are due, and their loads count as on the list" {
  play(() => {
    (tech, ann, _) = agree_example()
    (list, first_screen) = (ann.open_tab("/switch-off"), ann.open_tab("/"))
    for (watts, due, loads, to_go, stays_on, figure) in [
      (35_950, 0, 6, "11.55 kW", "35.95 kW", "35.95 kW"),
      (35_949, 1, 7, "12.85 kW", "34.65 kW", "35.949 kW"),
      (33_750, 2, 10, "13.75 kW", "33.75 kW", "33.75 kW"),
      (33_749, 3, 12, "18.95 kW", "28.55 kW", "33.749 kW"),
      (24_450, 4, 15, "23.05 kW", "24.45 kW", "24.45 kW"),
    ] {
      enter_shortfall(tech, watts)
      wait(5s)
      expect due_on(list) == List.filled_by(due, i => Text("{i + 1}"))
      expect list.is_visible("0 of {loads} ticked off, with {to_go} to go.")
      expect list.texts(css(".stats dd")) == [to_go, stays_on, figure]
      expect list.texts(css(".staying-on b")).has("Gym") == (due == 0)
      expect list.is_visible("Gym is off") == (due > 0) and steps_on(list) == example_steps
      for tab in [list, first_screen] {
        expect tab.texts(css(".alert strong")) == ["The backup is giving only {figure}."]
      }
    }

    enter_shortfall(tech, 24_449)
    wait(5s)
    expect due_on(list).size == 4
    expect list.texts(css(".danger p"))
      == ["Following this list would overload the generator by 1 W."]
    expect first_screen.texts(css(".alert strong"))
      == ["The backup is giving only 24.449 kW.", "The switch-off list is no longer safe."]
    expect ann.open_tab("/loads").is_visible("See why")
  })
}

test "a due step's loads join their places, on the printout too" {
  play(() => {
    (tech, ann, _) = agree_example()
    enter_shortfall(tech, 33_749)
    tab = ann.open_tab("/switch-off")
    tab.set_printing(true)
    expect tab.texts(css(".places h2, .places kbd")).join(" ")
      == "Annex A3 A4 A5 Galley G2 G3 G4 Main block M4 M5 M6 M7 M8 Plant room P5"
    expect tab.is_visible(css(".step:nth-child(3) .badge")) and due_on(tab) == ["1", "2", "3"]
  })
}

test "a due step can make a list safe, by taking a new load that needs something on it" {
  play(() => {
    (tech, ann, _) = agree_example()
    _ = tech.send(Server.loads.add(Load { name: "Towel rail", watts: 50, place: "Annex" }))
    add_need(tech, "Towel rail", "Hot showers")
    for (watts, is_unsafe) in [(36_000, true), (35_999, false)] {
      enter_shortfall(tech, watts)
      for address in ["/switch-off", "/", "/loads"] {
        expect ann.open_tab(address).is_visible(css(".alert.danger")) == is_unsafe
      }
    }
  })
}

test "a shortfall leaves a picking alone, and carries over to the list that it agrees" {
  play(() => {
    (tech, ann, bo) = agree_example()
    start_example_plan_2(tech)
    enter_shortfall(tech, 32_000)
    (list, board) = (ann.open_tab("/switch-off"), ann.open_tab("/"))
    expect due_on(list) == ["1", "2", "3"]
    expect board.texts(css(".meter dd"))[2..] == ["11.55 kW", "36 kW"]
    expect ann.open_tab("/loads").texts(css(".stats dt + dd"))
      == ["47.5 kW", "36 kW", "24.45 kW", "11.55 kW"]

    pick(tech, "Sauna", turn: 0, plan_number: 2)
    ann.send(Server.picking.pass(2, 1))
    pick(bo, "Bread oven", turn: 2, plan_number: 2)
    pick(bo, "Film projector", turn: 3, plan_number: 2)
    for i, person in [copy ann, copy tech, tech, ann, bo] {
      person.send(Server.picking.pass(2, 4 + i))
    }

    wait(5s)
    expect steps_on(list) == [
      "1. Film projector, picked by Bo: Film projector. That leaves 33.85 kW on.",
      "2. Bread oven, picked by Bo: Bread oven. That leaves 31.05 kW on.",
      "3. Sauna, picked by Technician: Annex ventilation, Sauna. That leaves 24.45 kW on.",
    ]
    expect due_on(list) == ["1", "2"]
      and list.is_visible("0 of 13 ticked off, with 16.45 kW to go.")
    expect board.texts(css(".meter dd"))[2..] == ["1.7 kW", "36 kW"]
    expect board.is_visible("Plan 2 is agreed")
      and board.is_visible("The backup is giving only 32 kW.")
  })
}
