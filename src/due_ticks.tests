import test_tabs { css }
import server/scenarios { kill, start, wait }
import ../share/load { Load }
import ./fixtures/example_station { add_hot_tub_and_rewire, agree_example }
import ./fixtures/requests {
  add_need, change_load, clear_ticks, end_shortfall, enter_shortfall, load_named, set_capacity,
  tick_off,
}
import ./fixtures/screens { due_on }
import ./main { play }
import ./ticks

with scenarios, test_tabs

const not_on_the_list = "That load isn't on the switch-off list."

test "a step's tick ends for good when it stops being due, and other ticks stay" {
  play(() => {
    (tech, ann, _) = agree_example()
    expect tick_off(ann, "Gym") fails e and e.message == not_on_the_list
    enter_shortfall(tech, 30_000)
    tab = ann.open_tab("/switch-off")
    for name in ["Sauna", "Gym", "Laundry"] { tab.click("{name} is off") }
    expect tick_off(ann, "Greenhouse") fails e and e.message == not_on_the_list
    kill()
    start([])
    tab.reload()
    expect tab.is_visible("3 of 12 ticked off, with 9.45 kW to go.")

    enter_shortfall(tech, 35_000)
    wait(5s)
    expect tab.is_visible("2 of 7 ticked off, with 5.55 kW to go.")
    enter_shortfall(tech, 30_000)
    wait(5s)
    expect tab.is_visible("2 of 12 ticked off, with 11.65 kW to go.")
    expect not tab.is_checked("Laundry is off")
    end_shortfall(tech)
    wait(5s)
    expect tab.is_visible("1 of 6 ticked off, with 5.55 kW to go.")
    expect ann.open_tab("/").count(css(".alert")) == 0
    enter_shortfall(tech, 30_000)
    wait(5s)
    expect tab.is_visible("1 of 12 ticked off, with 12.95 kW to go.")
  })
}

test "a new comfort can be ticked once its step is due, and that makes the list safe" {
  play(() => {
    (tech, ann, _) = agree_example()
    add_hot_tub_and_rewire(tech)
    enter_shortfall(tech, 36_000)
    tab = ann.open_tab("/switch-off")
    tab.click("Hot tub is off")
    expect tab.is_visible("1 of 7 ticked off, with 11.55 kW to go.")
    expect due_on(tab) == ["1"] and tab.count(css(".danger")) == 0
  })
}

test "a change to another load or to the capacity changes what's due" {
  play(() => {
    (tech, ann, _) = agree_example()
    enter_shortfall(tech, 34_000)
    tab = ann.open_tab("/switch-off")
    expect due_on(tab) == ["1", "2"]
    for name in ["Gym", "Wi-Fi"] { tab.click("{name} is off") }

    change_load(tech, "Heating", load => Load { ..load, watts: 8_000 })
    wait(5s)
    expect due_on(tab) == ["1"]
    change_load(tech, "Heating", load => Load { ..load, watts: 9_000 })
    wait(5s)
    expect tab.is_checked("Gym is off") and not tab.is_checked("Wi-Fi is off")

    set_capacity(tech, 30_000)
    wait(5s)
    expect due_on(tab) == ["1", "2", "3"] and tab.count(css(".danger")) == 0
    expect ann.open_tab("/").texts(css(".alert strong")) == ["The backup is giving only 30 kW."]
    tab.click("Laundry is off")
    for watts in [36_000, 30_000] { set_capacity(tech, watts) }
    wait(5s)
    expect tab.is_checked("Gym is off") and not tab.is_checked("Laundry is off")
  })
}

test "a tick stays if its load only goes from one due step to another" {
  play(() => {
    (tech, ann, _) = agree_example()
    enter_shortfall(tech, 30_000)
    tick_off(ann, "Wi-Fi")
    add_need(tech, "Laundry", "Wi-Fi")
    expect ann.open_tab("/switch-off").is_checked("Wi-Fi is off")
    add_need(tech, "Greenhouse", "Wi-Fi")
    expect ann.send(Server.ticks.list()).is_empty()
  })
}

test "a step's tick follows the usual rules" {
  play(() => {
    (tech, ann, _) = agree_example()
    enter_shortfall(tech, 35_000)
    tick_off(ann, "Gym")
    expect ann.send(Server.ticks.list()).map(tick => tick.person) == ["Ann"]
    match each("untick", "clear", "move", "wait") {
      "untick" => ann.send(Server.ticks.set(load_named(ann, "Gym").id, 1, false))
      "clear" => clear_ticks(ann)
      "move" => change_load(tech, "Gym", load => Load { ..load, breaker: "A9" })
      else => wait(12h, jumps: 1)
    }

    expect ann.open_tab("/switch-off").is_visible("0 of 7 ticked off, with 12.85 kW to go.")
  })
}

test "a capacity that's below the figure makes more steps due, whose ticks end when it rises" {
  play(() => {
    (tech, ann, _) = agree_example()
    enter_shortfall(tech, 30_000)
    set_capacity(tech, 24_000)
    tab = ann.open_tab("/switch-off")
    expect tab.is_visible("The backup is giving only 24 kW.")
    expect tab.texts(css(".danger strong"))
      == ["The essentials alone are 450 W over what the backup gives. Tell the technician."]
    expect due_on(tab) == ["1", "2", "3", "4"]
    expect tab.is_visible("0 of 15 ticked off, with 23.05 kW to go.")

    for name in ["Greenhouse", "Gym"] { tab.click("{name} is off") }
    set_capacity(tech, 36_000)
    wait(5s)
    expect tab.texts(css(".alert strong")) == ["The backup is giving only 30 kW."]
    expect due_on(tab) == ["1", "2", "3"] and tab.texts(css(".breaker:has(:checked) b")) == ["Gym"]
    expect tab.is_visible("1 of 12 ticked off, with 17.65 kW to go.")
  })
}
