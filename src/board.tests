// These read the board's figures back from the page. They use the small station.
import test_tabs { BrowserTab, css }
import server/scenarios { wait }
import ./fixtures/requests { pick, set_capacity, starting }
import ./fixtures/small_station { agree_small_plan, set_up_small_station, start_small_picking }
import ./main { play }
import ./people { invited }
import ./picking

with scenarios, test_tabs

// Returns the words on all of a group's cards.
fn cards(tab: BrowserTab, group: Str) -> Text {
  tab.texts(css("#{group} h3, #{group} strong, #{group} p, #{group} small")).join(" | ")
}

test "a comfort's price has just the loads that aren't on yet, and follows other people's picks" {
  play(() => {
    (_, ann, bo, _) = start_small_picking()
    tab = bo.open_tab("/")
    expect tab.texts(css("#fitting h3")) == ["Cinema", "Coffee", "Greenhouse", "Gym", "Sauna"]
    expect tab.texts(css("#fitting strong")) == ["300 W", "2.7 kW", "3 kW", "900 W", "4 kW"]

    pick(ann, "Greenhouse", turn: 0)
    wait(15s)
    expect tab.texts(css("#fitting h3")) == ["Cinema", "Coffee", "Gym"]
    expect tab.texts(css("#fitting strong")) == ["300 W", "1.2 kW", "900 W"]
    expect tab.texts(css("#fitting small")) == ["Leaves 2.2 kW", "Leaves 1.3 kW", "Leaves 1.6 kW"]
    expect cards(tab, "picked") == "Greenhouse | 3 kW | With Water pump and Melter | Picked by Ann"
    expect cards(tab, "too-big") == "Sauna | 4 kW | 1.5 kW too much"
    expect tab.is_visible("Heating and Fuel pump")
  })
}

test "the meter draws the essentials and each pick to scale" {
  play(() => {
    (_, ann, bo, _) = start_small_picking()
    pick(ann, "Coffee", turn: 0)
    pick(bo, "Greenhouse", turn: 1)
    tab = bo.open_tab("/")
    expect tab.texts(css(".meter dd")) == ["4.5 kW", "4.2 kW", "1.3 kW", "10 kW"]
    expect tab.attribute(css(".bar"), "aria-label") == "8.7 kW of 10 kW is taken"
    for i, width in ["45%", "27%", "15%"] {
      style = tab.attribute(css(".bar > :nth-child({i + 1})"), "style") else ""
      expect style.contains(width)
    }
  })
}

test "a comfort that would use the last watt still fits" {
  play(() => {
    (tech, (ann, ann_id)) = (set_up_small_station(), invited("Ann"))
    set_capacity(tech, 9_400)
    tech.send(starting(tech, [ann_id]))
    tab = ann.open_tab("/")
    tab.click("Pick Sauna")
    expect tab.is_visible("There would be no room left for Coffee or Greenhouse.")
    tab.click("Keep it on")
    expect cards(tab, "fitting") == "Cinema | 300 W | Leaves 600 W | Gym | 900 W | Leaves 0 W"
    expect tab.texts(css("#too-big h3")) == ["Coffee", "Greenhouse"]
    expect tab.texts(css(".group h2")) == ["Still fits", "Staying on", "Doesn't fit", "Always on"]

    tab.click("Pass")
    tab.click("Yes, pass")
    expect tab.texts(css("#unpicked h3")) == ["Cinema", "Gym"]
  })
}

test "a plan that ran out of room says so" {
  play(() => {
    tab = agree_small_plan().1.open_tab("/")
    expect tab.texts(css(".banner hgroup > *")) == ["Plan 1 is agreed", "Nothing else would fit."]
    expect tab.texts(css(".group h2")) == ["Staying on", "Doesn't fit", "Always on"]
  })
}

test "a plan that was called off doesn't say that its picks stay on" {
  play(() => {
    (tech, ann, _, _) = start_small_picking()
    pick(ann, "Gym", turn: 0)
    tech.send(Server.picking.call_off(1))
    tab = ann.open_tab("/")
    expect tab.texts(css(".group h2")) == ["Had been picked", "Nobody picked", "Always on"]
    expect not tab.is_visible("See what to switch off")
  })
}
