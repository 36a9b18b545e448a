import test_tabs { css }
import server/scenarios
import ./account { signed_in }
import ./fixtures/requests { set_capacity }
import ./main { play }
import ./people { invited }

test "only a technician can load the example, and only into an empty station"
    with scenarios, test_tabs {
  play(() => {
    (tech, (ann, _)) = (signed_in("tech"), invited("Ann"))
    expect not ann.open_tab("/loads").is_visible("Start from an example")
    expect ann.send(Server.example.load_station()) fails e and e.kind is :forbidden

    tab = tech.open_tab("/loads")
    tab.click("Start from an example")
    expect tab.texts(css(".stats dt + dd")) == ["47.5 kW", "36 kW", "24.45 kW", "11.55 kW"]
    expect tech.send(Server.example.load_station()) fails e and e.kind is :invalid
  })
}

test "the example keeps a capacity that has been set" with scenarios, test_tabs {
  play(() => {
    tech = signed_in("tech")
    set_capacity(tech, 30_000)
    tab = tech.open_tab("/loads")
    tab.click("Start from an example")
    expect tab.texts(css(".stats dt + dd")) == ["47.5 kW", "30 kW", "24.45 kW", "5.55 kW"]
  })
}

// Keep this in step with "Try it" in README.md.
test "the example in README.md runs as it's shown" with scenarios, test_tabs {
  play(() => {
    tab = signed_in("tech").open_tab("/")
    tab.click("Loads")
    tab.click("Start from an example")
    expect tab.texts(css(".stats dt + dd")) == ["47.5 kW", "36 kW", "24.45 kW", "11.55 kW"]

    for button in ["Picking", "3. Start a picking", "Start with 1 person"] { tab.click(button) }
    for (name, takes, leaves) in [
      ("Greenhouse", "4.1 kW", "7.45 kW"),
      ("Laundry", "5.2 kW", "2.25 kW"),
      ("Video calls home", "900 W", "1.35 kW"),
      ("Gym", "1.3 kW", "50 W"),
    ] {
      tab.click("Pick {name}")
      expect tab.has_text(css("dialog"), "That takes {takes}, and leaves {leaves} spare.")
      tab.click("Keep it on")
    }

    expect tab.is_visible("Plan 1 is agreed")
    tab.click("See what to switch off")
    expect tab.texts(css(".places b"))
      == ["Sauna", "Music room", "Coffee machine", "Bread oven", "Film projector", "Hot showers"]
    expect tab.texts(css(".stats dd")) == ["11.55 kW", "35.95 kW", "36 kW"]
    tab.click("Sauna is off")
    expect tab.is_visible("1 of 6 ticked off, with 5.55 kW to go.")

    tab.click("Enter a shortfall")
    tab.type("Power in watts", "31000")
    tab.click("Save")
    expect tab.texts(css(".due h3"))
      == ["Gym", "Video calls home", "Laundry"].map(name => Text("{name}, picked by Technician"))
    expect tab.texts(css(".stats dd")) == ["18.95 kW", "28.55 kW", "31 kW"]
  })
}
