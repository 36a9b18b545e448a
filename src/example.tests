import test_tabs { css }
import server/scenarios
import ./account { signed_in }
import ./fixtures/requests { set_capacity }
import ./main { play }
import ./people { invited }

test "only a technician can load the example, and only into an empty station"
    with scenarios, test_tabs {
  play(() => {
    (tech, (ann, _)) = (signed_in("tech"), invited("Ann"))
    expect not ann.open_tab("/loads").is_visible("Start from an example")
    expect ann.send(Server.example.load_station()) fails e and e.kind is :forbidden

    tab = tech.open_tab("/loads")
    tab.click("Start from an example")
    expect tab.texts(css(".stats dt + dd")) == ["47.5 kW", "36 kW", "24.45 kW", "11.55 kW"]
    expect tech.send(Server.example.load_station()) fails e and e.kind is :invalid
  })
}

test "the example keeps a capacity that has been set" with scenarios, test_tabs {
  play(() => {
    tech = signed_in("tech")
    set_capacity(tech, 30_000)
    tab = tech.open_tab("/loads")
    tab.click("Start from an example")
    expect tab.texts(css(".stats dt + dd")) == ["47.5 kW", "30 kW", "24.45 kW", "5.55 kW"]
  })
}
