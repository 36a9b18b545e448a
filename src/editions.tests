import calls { Edit }
import test_tabs { css }
import server/scenarios { TestClient, kill, start }
import ../share/load { Load }
import ./account
import ./fixtures/example_station { agree_example, make_example_picks, start_example_plan_2 }
import ./fixtures/requests {
  add_need, change_load, clear_ticks, end_shortfall, enter_shortfall, offer, pick, remove_load,
  set_capacity, starting, take_back, tick_off,
}
import ./fixtures/screens { edition_on, expect_new_edition }
import ./loads
import ./main { play }
import ./people { id_of }
import ./picking

with scenarios, test_tabs

fn add_fridge(tech: TestClient) {
  fridge = Load { name: "Medicine fridge", watts: 40, place: "Main block", breaker: "M9" }
  _ = tech.send(Server.loads.add(fridge))
}

test "a printout has the screen's edition, and doesn't say to print again" {
  play(() => {
    (tech, ann, _) = agree_example()
    add_fridge(tech)
    tab = ann.open_tab("/switch-off")
    edition = edition_on(tab)
    tab.set_printing(true)
    expect tab.is_visible("Edition {edition}") and not tab.screen().contains("Print the list")
  })
}

test "each change to the station makes a new edition, even if it gets no new line" {
  play(() => {
    (tech, ann, _) = agree_example()
    (tab, fridge) = (ann.open_tab("/switch-off"), "Medicine fridge")
    expect_new_edition(tab, () => add_fridge(tech))
    expect_new_edition(tab, () => change_load(tech, fridge, it => Load { ..it, kind: :essential }))
    expect_new_edition(tab, () => change_load(tech, fridge, it => Load { ..it, breaker: "M10" }))
    expect_new_edition(tab, () => add_need(tech, "Surgery", "Heating"))
    expect_new_edition(tab, () => add_need(tech, "Surgery", "Hot water tank"))
    expect_new_edition(tab, () => remove_load(tech, fridge))
    expect_new_edition(tab, () => set_capacity(tech, 37_000))
  })
}

test "so does an undone change, a shortfall, an offer or a new plan" {
  play(() => {
    (tech, ann, bo) = agree_example()
    tab = ann.open_tab("/switch-off")
    for breaker in ["M9", "M7"] {
      expect_new_edition(tab, () => change_load(tech, "Hot showers", it => Load { ..it, breaker }))
    }

    expect_new_edition(tab, () => enter_shortfall(tech, 31_000))
    expect_new_edition(tab, () => offer(ann, "Laundry"))
    expect_new_edition(tab, () => take_back(ann, "Laundry"))
    expect_new_edition(tab, () => enter_shortfall(tech, 30_000))
    expect_new_edition(tab, () => end_shortfall(tech))
    start_example_plan_2(tech)
    expect_new_edition(tab, () => make_example_picks(2, tech, ann, bo))
  })
}

test "nothing else changes the edition" {
  play(() => {
    (tech, ann, bo) = agree_example()
    enter_shortfall(tech, 31_000)
    offer(ann, "Laundry")
    tab = ann.open_tab("/switch-off")
    edition = edition_on(tab)
    tick_off(ann, "Sauna")
    clear_ticks(ann)
    kill()
    start([])
    offer(ann, "Laundry")
    take_back(bo, "Gym")
    change_load(tech, "Greenhouse", load => load)
    set_capacity(tech, 36_000)
    _ = bo.send(Server.account.rename(Edit.of("Bo", "Zed")))
    tech.send(starting(tech, [id_of(tech, "tech")]))
    pick(tech, "Sauna", turn: 0, plan_number: 2)
    tech.send(Server.picking.call_off(2))
    tab.reload()
    expect edition_on(tab) == edition
  })
}

test "a load's new picture makes a new edition, and a person's new name doesn't" {
  play(() => {
    (tech, ann, _) = agree_example()
    enter_shortfall(tech, 31_000)
    offer(ann, "Laundry")
    tick_off(ann, "Laundry")
    tab = ann.open_tab("/switch-off")
    expect_new_edition(tab, () => change_load(tech, "Laundry", it => Load { ..it, symbol: :water }))
    expect tab.texts(css(".alert strong")) == ["The backup is giving only 31 kW."]
    expect tab.is_visible("Offered") and tab.is_checked("Laundry is off")

    edition = edition_on(tab)
    _ = ann.send(Server.account.rename(Edit.of("Ann", "Zoe")))
    expect edition_on(tab) == edition and tab.texts(css(".step h3"))[0] == "Laundry, picked by Zoe"
    expect tab.texts(css(".breaker small")) == ["Zoe, now"]
  })
}
