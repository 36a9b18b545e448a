import calls { Edit }
import test_tabs { css }
import server/scenarios
import ./fixtures { agree_plan, starting }
import ./main { play }
import ./people { id_of }
import ./picking
import ./generator

test "the history says what became of each plan, and shows it as it was" with scenarios, test_tabs {
  play(() => {
    (tech, ann, _, _) = agree_plan()
    _ = tech.send(Server.generator.set_capacity(Edit.of(10_000, 8_000)))
    ann_id = id_of(tech, "Ann")
    tech.send(starting(tech, [ann_id]))
    ann.send(Server.picking.pass(2, 0))
    tech.send(starting(tech, [ann_id]))
    tech.send(Server.picking.call_off(3))
    tech.send(starting(tech, [ann_id]))

    tab = ann.open_tab("/history")
    expect tab.texts(css(".badge")) == ["Being picked", "Called off", "In force", "Replaced"]
    expect tab.texts(css("li p"))[3] == "Sauna, Gym, and Cinema"
    expect tab.texts(css("li small"))[3].starts_with("Started by Technician on ")
    tab.click("Plan 1")
    expect tab.texts(css(".meter dd")) == ["4.5 kW", "5.2 kW", "300 W", "10 kW"]
    tab.visit("/history/5")
    expect tab.is_visible("There's no such plan.")
  })
}

test "a plan that's been replaced doesn't say that its picks stay on" with scenarios, test_tabs {
  play(() => {
    (tech, ann, _, _) = agree_plan()
    tech.send(starting(tech, [id_of(tech, "Ann")]))
    tab = ann.open_tab("/history/1")
    expect tab.is_visible("Plan 1 is agreed") and tab.texts(css("#picked h2")) == ["Staying on"]

    ann.send(Server.picking.pass(2, 0))
    tab.reload()
    expect tab.texts(css("#picked h2")) == ["Had been picked"]
    expect tab.texts(css(".banner hgroup > *"))
      == ["Plan 1 has been replaced", "Its picks no longer count."]
  })
}
