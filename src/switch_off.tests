import test_tabs { css }
import server/scenarios { TestClient, wait }
import ../share/load { Load }
import ./fixtures/example_station { add_reading_lamp, agree_example }
import ./fixtures/requests {
  add_need, change_load, enter_shortfall, load_named, offer, pick, remove_load, set_capacity,
  starting, tick_off,
}
import ./fixtures/screens { printout_notice }
import ./fixtures/small_station { agree_small_plan, set_up_small_station, start_small_picking }
import ./main { play }
import ./people { id_of }
import ./picking

with scenarios, test_tabs

const changed_notice = "The station has changed since this was agreed."

test "there's no list until one is agreed" {
  play(() => {
    tab = start_small_picking().1.open_tab("/switch-off")
    expect tab.has_text(css("main"), "No list has been agreed yet.")
  })
}

test "the list has all that wasn't kept on, by place and breaker" {
  play(() => {
    tab = agree_small_plan().1.open_tab("/")
    tab.click("See what to switch off")
    expect tab.texts(css(".places h2, .places b"))
      == ["Annex", "Greenhouse", "Galley", "Coffee", "Plant", "Water pump", "Melter"]
    expect tab.texts(css(".places kbd")) == ["P2", "P10"]
    expect tab.texts(css(".places .number")) == ["1.5 kW", "1.2 kW", "700 W", "800 W"]
    expect tab.texts(css(".staying-on b")) == ["Gym", "Sauna", "Cinema", "Fuel pump", "Heating"]
    expect tab.texts(css(".stats dd")) == ["4.2 kW", "9.7 kW", "10 kW"]
    expect tab.count(css(".alert")) == 0
  })
}

test "what's left on has its place and breaker, and the yellow symbols are explained" {
  play(() => {
    tab = agree_small_plan().1.open_tab("/switch-off")
    expect tab.texts(css(".staying-on small"))
      == ["Annex A1", "Annex A2", "Galley", "Plant", "Plant"]
    expect tab.texts(css(".staying-on .comfort b")) == ["Gym", "Sauna", "Cinema"]
    tab.set_printing(each(false, true))
    expect tab.is_visible("Annex A2") and tab.screen().contains("A yellow symbol marks a comfort.")
  })
}

test "a list stays in force until the next one is agreed" {
  play(() => {
    (tech, ann, _, _) = agree_small_plan()
    tech.send(starting(tech, [id_of(tech, "Ann")]))
    expect ann.send(Server.switch_off.in_force())?.plan_number == 1
    tech.send(Server.picking.call_off(2))
    expect ann.send(Server.switch_off.in_force())?.plan_number == 1
    tech.send(starting(tech, [id_of(tech, "Ann")]))
    ann.send(Server.picking.pass(3, 0))
    expect ann.send(Server.switch_off.in_force())?.plan_number == 3
  })
}

test "a list follows a relabeled breaker, and says what else has changed" {
  play(() => {
    (tech, ann, _, _) = agree_small_plan()
    change_load(tech, "Melter", load => Load { ..load, breaker: "P1" })
    pump = load_named(tech, "Fuel pump").id
    change_load(tech, "Gym", load => Load { ..load, watts: 1_200, needs: [pump] })
    remove_load(tech, "Coffee")
    tab = ann.open_tab("/switch-off")
    expect tab.texts(css(".places kbd")) == ["P1", "P2"]
    expect tab.texts(css(".alert p")) == [
      "Melter has moved from Plant P10 to Plant P1.",
      "Gym now draws 1.2 kW, and not 900 W.",
      "Gym now needs different loads.",
      "Coffee has been removed.",
    ]
    expect not ann.open_tab("/loads").is_visible("See why")
  })
}

test "a list has its plan's number, and the day that it was agreed" {
  play(() => {
    (_, ann, bo, cy) = start_small_picking()
    wait(48h)
    for turn, person in [copy ann, bo, cy] { person.send(Server.picking.pass(1, turn)) }
    expect ann.open_tab("/switch-off").texts(css("hgroup p"))
      == ["Plan 1, agreed on Mar 3, 2027", "Edition 12"]
  })
}

test "a stray space or a small letter in its place doesn't hide a load or move it" {
  play(() => {
    (tech, ann, _, _) = agree_small_plan()
    change_load(tech, "Water pump", load => Load { ..load, place: each("Plant ", " Plant") })
    change_load(tech, "Melter", load => Load {
      ..load,
      place: each("Plant", "plant", "\u{a0}Plant"),
    })

    expect ann.open_tab("/switch-off").texts(css(".places h2, .places b"))
      == ["Annex", "Greenhouse", "Galley", "Coffee", "Plant", "Water pump", "Melter"]
  })
}

test "if everything was picked, the list says that nothing goes off" {
  play(() => {
    tech = set_up_small_station()
    set_capacity(tech, 13_900)
    tech.send(starting(tech, [id_of(tech, "tech")]))
    for turn, name in ["Greenhouse", "Coffee", "Gym", "Cinema", "Sauna"] {
      pick(tech, name, turn: turn)
    }

    expect tech.open_tab("/switch-off").is_visible("Nothing has to be switched off.")
  })
}

test "a list and its printout say which breakers have moved, until they move back" {
  play(() => {
    (tech, ann, _) = agree_example()
    for name in ["Hot showers", "Sauna"] { tick_off(ann, name) }
    change_load(tech, "Hot showers", load => Load { ..load, breaker: "M9" })
    change_load(tech, "Surgery", load => Load { ..load, breaker: "M7" })
    moves: List<Text> = [
      "Surgery has moved from Main block M3 to Main block M7.",
      "Hot showers has moved from Main block M7 to Main block M9.",
    ]

    tab = ann.open_tab("/")
    expect tab.count(css(".alert")) == 0
    tab.click("Loads")
    expect tab.is_visible(printout_notice)
    tab.click("See what has changed")
    expect tab.texts(css(".alert p")) == moves and tab.count(css(".danger")) == 0
    expect tab.is_visible("1 of 6 ticked off, with 5.55 kW to go.")
    tab.set_printing(true)
    expect moves.all(line => tab.is_visible(line))
    tab.set_printing(false)

    change_load(tech, "Surgery", load => Load { ..load, breaker: "M3" })
    change_load(tech, "Hot showers", load => Load { ..load, breaker: "M7" })
    tab.reload()
    expect tab.count(css(".alert")) == 0
    expect tab.is_visible("1 of 6 ticked off, with 5.55 kW to go.")
    tab.click("Loads")
    expect not tab.is_visible(printout_notice)
  })
}

test "a list reports a new name or a cleared breaker, but not capitals or a symbol" {
  play(() => {
    (tech, ann, _) = agree_example()
    tick_off(ann, "Sauna")
    change_load(tech, "Sauna", load => Load {
      ..load,
      name: "SAUNA",
      place: "annex",
      breaker: "a4",
      symbol: :bathing,
    })

    tab = ann.open_tab("/switch-off")
    expect tab.count(css(".alert")) == 0 and tab.is_checked("SAUNA is off")

    change_load(tech, "SAUNA", load => Load { ..load, name: "Banya" })
    change_load(tech, "Gym", load => Load { ..load, breaker: each("", " \u{200b}") })
    tab.reload()
    expect tab.texts(css(".alert p"))
      == ["Gym has moved from Annex A3 to Annex.", "Sauna is now called Banya."]
    expect tab.is_checked("Banya is off") and tab.texts(css(".breaker small")) == ["Ann, now"]
  })
}

test "a load that's been renamed and moved goes by today's name, and a new one has no such lines" {
  play(() => {
    (tech, ann, _, _) = agree_small_plan()
    _ = tech.send(Server.loads.add(Load { name: "Kiln", watts: 10, place: "Annex" }))
    change_load(tech, "Kiln", load => Load { ..load, name: "Fan", place: "Shed" })
    expect ann.open_tab("/switch-off").texts(css(".alert p"))
      == ["Fan is new, so nobody has agreed to switch it off."]

    change_load(tech, "Coffee", load => Load {
      ..load,
      name: "Urn ",
      place: "Shed",
      breaker: "S1 ",
    })

    expect ann.open_tab("/switch-off").texts(css(".alert p")) == [
      "Coffee is now called Urn.",
      "Urn has moved from Galley to Shed S1.",
      "Fan is new, so nobody has agreed to switch it off.",
    ]
  })
}

// Whether the list says that the station has changed, and whether the Loads screen has its notice.
fn printout_notices(person: TestClient) -> (Bool, Bool) {
  (list, loads_screen) = (person.open_tab("/switch-off"), person.open_tab("/loads"))
  (list.is_visible(changed_notice), loads_screen.is_visible(printout_notice))
}

test "a change of kind gets both notices, until it's undone" {
  play(() => {
    (tech, ann, _) = agree_example()
    change_load(tech, "Gym", load => Load { ..load, kind: :essential })
    expect printout_notices(ann) == (true, true)
    change_load(tech, "Gym", load => Load { ..load, kind: :comfort })
    expect printout_notices(ann) == (false, false)
  })
}

test "so does any other change to the station" {
  play(() => {
    (tech, ann, _) = agree_example()
    match each("watts", "capacity", "add", "remove", "need") {
      "watts" => change_load(tech, "Heating", load => Load { ..load, watts: 8_000 })
      "capacity" => set_capacity(tech, 37_000)
      "add" => add_reading_lamp(tech)
      "remove" => remove_load(tech, "Music room")
      else => add_need(tech, "Gym", "Wi-Fi")
    }

    expect printout_notices(ann) == (true, true)
  })
}

test "a shortfall and an offer aren't changes to the station" {
  play(() => {
    (tech, ann, _) = agree_example()
    enter_shortfall(tech, 31_000)
    offer(ann, "Laundry")
    expect printout_notices(ann) == (false, false)
  })
}
