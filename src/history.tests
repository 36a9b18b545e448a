import test_tabs { css }
import server/scenarios
import ./fixtures/example_station { agree_example, start_example_plan_2 }
import ./fixtures/requests { enter_shortfall, offer, set_capacity, starting, tick_off }
import ./fixtures/screens { expect_new_edition }
import ./fixtures/small_station { agree_small_plan }
import ./main { play }
import ./people { id_of }
import ./picking

test "the history says what became of each plan, and shows it as it was" with scenarios, test_tabs {
  play(() => {
    (tech, ann, _, _) = agree_small_plan()
    set_capacity(tech, 8_000)
    ann_id = id_of(tech, "Ann")
    tech.send(starting(tech, [ann_id]))
    ann.send(Server.picking.pass(2, 0))
    tech.send(starting(tech, [ann_id]))
    tech.send(Server.picking.call_off(3))
    tech.send(starting(tech, [ann_id]))

    tab = ann.open_tab("/history")
    expect tab.texts(css(".badge")) == ["Being picked", "Called off", "In force", "Replaced"]
    expect tab.texts(css("li p"))[3] == "Sauna, Gym, and Cinema"
    expect tab.texts(css("li small"))[3].starts_with("Started by Technician on ")
    tab.click("Plan 1")
    expect tab.texts(css(".meter dd")) == ["4.5 kW", "5.2 kW", "300 W", "10 kW"]
    tab.visit("/history/5")
    expect tab.is_visible("There's no such plan.")
  })
}

test "a plan that's been replaced doesn't say that its picks stay on" with scenarios, test_tabs {
  play(() => {
    (tech, ann, _, _) = agree_small_plan()
    tech.send(starting(tech, [id_of(tech, "Ann")]))
    tab = ann.open_tab("/history/1")
    expect tab.is_visible("Plan 1 is agreed") and tab.texts(css("#picked h2")) == ["Staying on"]

    ann.send(Server.picking.pass(2, 0))
    tab.reload()
    expect tab.texts(css("#picked h2")) == ["Had been picked"]
    expect tab.texts(css(".banner hgroup > *"))
      == ["Plan 1 has been replaced", "Its picks no longer count."]
  })
}

test "a plan that's agreed at once replaces the list, with its offers and ticks"
    with scenarios, test_tabs {
  play(() => {
    (tech, ann, _) = agree_example()
    enter_shortfall(tech, 31_000)
    offer(ann, "Laundry")
    tick_off(ann, "Sauna")
    set_capacity(tech, 24_450)
    tab = ann.open_tab("/switch-off")
    expect_new_edition(tab, () => start_example_plan_2(tech))
    expect tab.is_visible("Plan 2, agreed on Mar 1, 2027")
    expect tab.texts(css(".alert strong")) == ["The backup is giving only 24.45 kW."]
    expect tab.count(css(".step, .held-offer")) == 0 and not tab.is_visible("Offered")
    expect tab.is_visible("0 of 15 ticked off, with 23.05 kW to go.")

    tab.click("History")
    expect tab.texts(css(".badge")) == ["In force", "Replaced"]
    expect tab.texts(css("li p")) == ["No picks", "Greenhouse, Laundry, Video calls home, and Gym"]
  })
}
