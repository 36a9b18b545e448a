import test_tabs { BrowserTab, css }
import server/scenarios
import ./account { signed_in }
import ./fixtures/requests
import ./fixtures/small_station { set_up_small_station }
import ./main { play }
import ./people { invited }

with scenarios, test_tabs

fn figures(tab: BrowserTab) -> List<Text> { tab.texts(css(".stats dt + dd")) }

test "the spare power is what's left after the essentials and their needs" {
  play(() => {
    tab = signed_in("tech").open_tab("/loads")
    expect figures(tab) == ["0 W", "Not set", "0 W", "None"]
    _ = set_up_small_station()
    tab.reload()
    expect figures(tab) == ["13.9 kW", "10 kW", "4.5 kW", "5.5 kW"]

    tab.click("Set capacity")
    tab.type("Capacity in watts", "4250")
    expect tab.is_visible("That's 4.25 kW.")
    tab.click("Save")
    expect figures(tab) == ["13.9 kW", "4.25 kW", "4.5 kW", "None"]
    expect tab.is_visible("The essentials need 250 W more than the generator can carry.")
  })
}

test "the capacity can't be set by the crew, from an old screen, or to nothing" {
  play(() => {
    (tech, (ann, _)) = (set_up_small_station(), invited("Ann"))
    expect not ann.open_tab("/loads").is_visible("Set capacity")
    expect ann.send(Server.generator.set_capacity(Edit.of(10_000, 20_000))) fails e
      and e.kind is :forbidden
    expect tech.send(Server.generator.set_capacity(Edit.of(9_000, 20_000))) fails e
      and e.code == "changed_elsewhere"
    expect tech.send(Server.generator.set_capacity(Edit.of(10_000, none))) fails e
      and e.message == "Enter the generator's capacity."
  })
}

test "essentials that take the last watt leave 0 W spare, with no warning" {
  play(() => {
    tech = set_up_small_station()
    requests.set_capacity(tech, 4_500)
    tab = tech.open_tab("/loads")
    expect figures(tab) == ["13.9 kW", "4.5 kW", "4.5 kW", "0 W"] and tab.count(css(".alert")) == 0
  })
}
