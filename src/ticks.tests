import test_tabs { css }
import server/scenarios { kill, move_clock, start, wait }
import ../share/load { Load }
import ./fixtures/example_station { agree_example }
import ./fixtures/requests { change_load, remove_load, starting, tick_off }
import ./fixtures/small_station { agree_small_plan }
import ./main { play }
import ./people { id_of }
import ./picking
import ./switch_off

with scenarios

test "two people see each other's ticks, which last through a restart until they're cleared"
    with test_tabs {
  play(() => {
    (_, ann, bo, _) = agree_small_plan()
    (anns, bos) = (ann.open_tab("/switch-off"), bo.open_tab("/switch-off"))
    anns.click("Greenhouse is off")
    bos.click("Melter is off")
    kill()
    start([])
    wait(30s)
    expect anns.is_visible("2 of 4 ticked off, with 1.9 kW to go.")
    expect bos.texts(css(".breaker small")) == ["Ann, now", "Bo, now"]

    for name in ["Coffee", "Water pump"] { anns.click("{name} is off") }
    expect anns.is_visible("Everything on the list is off.")
    anns.click("Melter is off")
    expect anns.is_visible("3 of 4 ticked off, with 800 W to go.")
    anns.click("Clear ticks")
    anns.click("Clear them")
    expect anns.is_visible("0 of 4 ticked off, with 4.2 kW to go.")
  })
}

test "the first tick stays, and isn't cleared by someone who hasn't seen it" {
  play(() => {
    (_, ann, bo, _) = agree_small_plan()
    tick_off(ann, "Coffee")
    tick_off(bo, "Coffee")
    expect bo.send(Server.ticks.clear(1, Seen.of([]))) fails e
      and e.message.contains("still ticking")
    expect bo.send(Server.ticks.list()).map(tick => tick.person) == ["Ann"]
  })
}

test "nobody can tick off a load that stays on, or one on a list that's been replaced" {
  play(() => {
    (tech, ann, _, _) = agree_small_plan()
    expect tick_off(ann, "Heating") fails e
      and e.message == "That load isn't on the switch-off list."
    tech.send(starting(tech, [id_of(tech, "Ann")]))
    ann.send(Server.picking.pass(2, 0))
    expect tick_off(ann, "Coffee") fails e
      and e.message == "That isn't the list that's in force now."
  })
}

test "a newly agreed list starts with no ticks, and takes its own" with test_tabs {
  play(() => {
    (tech, ann, _, _) = agree_small_plan()
    tick_off(ann, "Coffee")
    tech.send(starting(tech, [id_of(tech, "Ann")]))
    ann.send(Server.picking.pass(2, 0))
    tab = ann.open_tab("/switch-off")
    expect tab.is_visible("0 of 7 ticked off, with 9.4 kW to go.")
    tab.click("Sauna is off")
    expect tab.is_visible("1 of 7 ticked off, with 5.4 kW to go.")
  })
}

test "a tick on a load that's since been removed doesn't count" with test_tabs {
  play(() => {
    (tech, ann, _, _) = agree_small_plan()
    for name in ["Coffee", "Melter"] { tick_off(ann, name) }

    remove_load(tech, "Coffee")
    tab = ann.open_tab("/switch-off")
    expect tab.is_visible("1 of 3 ticked off, with 2.2 kW to go.")
    expect tab.attribute(css("progress"), "value") == "1"
  })
}

test "a tick from a drill isn't printed" with test_tabs {
  play(() => {
    tab = agree_small_plan().1.open_tab("/switch-off")
    tab.click("Coffee is off")
    expect tab.is_visible(css("input:checked"))
    tab.set_printing(true)
    expect tab.is_visible("Coffee") and not tab.is_visible(css("input:checked"))
  })
}

test "a printout is the same whatever has been ticked" with test_tabs {
  set_time_limit(5m)
  play(() => {
    tab = agree_small_plan().1.open_tab("/switch-off")
    tab.set_printing(true)
    blank = tab.screen()
    tab.set_printing(false)
    for name in ["Greenhouse", "Coffee", "Water pump", "Melter"] {
      expect blank.contains(name)
      if each(false, true) { tab.click("{name} is off") }
    }

    tab.set_printing(true)
    expect tab.screen() == blank
  })
}

test "a tick counts for 12 hours, and then anyone can make it afresh" with test_tabs {
  play(() => {
    (_, ann, bo) = agree_example()
    tick_off(ann, "Sauna")
    wait(6h)
    tick_off(bo, "Music room")
    tick_off(bo, "Sauna")
    wait(5h + 59m)
    left_open = bo.open_tab("/switch-off")
    expect left_open.is_visible("2 of 6 ticked off, with 5.05 kW to go.")

    wait(1m)
    opened = ann.open_tab("/switch-off")
    expect opened.is_visible("1 of 6 ticked off, with 11.05 kW to go.")
    expect not opened.is_checked("Sauna is off")
    expect opened.texts(css(".breaker small")) == ["Bo, 6 hours ago"]

    wait(1m)
    expect left_open.is_visible("1 of 6 ticked off, with 11.05 kW to go.")
    left_open.click("Sauna is off")
    expect left_open.is_visible("2 of 6 ticked off, with 5.05 kW to go.")
    expect left_open.texts(css(".breaker small")) == ["Bo, now", "Bo, 6 hours ago"]
  })
}

test "a drill's ticks are gone five days later, and don't get in the way of clearing"
    with test_tabs {
  play(() => {
    (_, ann, bo) = agree_example()
    for line in ann.send(Server.switch_off.in_force())?.going_off else [] {
      tick_off(ann, line.load.name)
    }

    expect ann.send(Server.ticks.list()).size == 6
    kill()
    start([])
    wait(120h)
    tab = bo.open_tab("/switch-off")
    expect tab.is_visible("0 of 6 ticked off, with 11.55 kW to go.")
    expect not tab.is_visible("Clear ticks")

    tab.click("Sauna is off")
    expect tab.is_visible("1 of 6 ticked off, with 5.55 kW to go.")
    tab.click("Clear ticks")
    tab.click("Clear them")
    expect tab.is_visible("0 of 6 ticked off, with 11.55 kW to go.")
  })
}

test "a tick ends for good when its load moves" with test_tabs {
  play(() => {
    (tech, ann, _) = agree_example()
    for name in ["Hot showers", "Sauna"] { tick_off(ann, name) }
    for breaker in ["M9", "M7"] {
      change_load(tech, "Hot showers", load => Load { ..load, breaker })
      expect ann.open_tab("/switch-off").is_visible("1 of 6 ticked off, with 5.55 kW to go.")
    }
  })
}

test "a tick that's on its way as its load moves is refused" with test_tabs {
  play(() => {
    (tech, ann, _) = agree_example()
    tab = ann.open_tab("/switch-off")
    tab.set_network(:offline)
    tab.click("Hot showers is off")
    change_load(tech, "Hot showers", load => Load { ..load, breaker: "M9" })
    tab.set_network(:ok)
    wait(20s)
    expect tab.has_text(css("body"), "Hot showers has moved. Switch it off where it is now")
    expect not tab.is_checked("Hot showers is off")
    tab.click("Hot showers is off")
    expect tab.is_visible("1 of 6 ticked off, with 11.15 kW to go.")
  })
}

test "a tick runs out on an open page even while the server is down" with test_tabs {
  play(() => {
    (_, ann, _) = agree_example()
    tick_off(ann, "Sauna")
    wait(11h + 55m)
    tab = ann.open_tab("/switch-off")
    kill()
    wait(4m)
    expect tab.is_visible("1 of 6 ticked off, with 5.55 kW to go.")
    wait(2m)
    expect tab.is_visible("0 of 6 ticked off, with 11.55 kW to go.")
  })
}

test "the server's clock decides a tick's age, and one from the future doesn't count"
    with test_tabs {
  play(() => {
    (_, ann, _) = agree_example()
    move_clock(each(-48h, 48h))
    tab = ann.open_tab("/switch-off")
    tab.click("Sauna is off")
    wait(1m)
    expect tab.is_visible("1 of 6 ticked off, with 5.55 kW to go.")
    move_clock(-1h)
    wait(1m)
    expect tab.is_visible("0 of 6 ticked off, with 11.55 kW to go.")
    tab.click("Sauna is off")
    expect tab.is_visible("1 of 6 ticked off, with 5.55 kW to go.")
  })
}

test "a tick that runs out during the question doesn't stop the rest from being cleared" {
  play(() => {
    (_, ann, bo) = agree_example()
    tick_off(ann, "Sauna")
    wait(11h + 59m)
    tick_off(bo, "Music room")
    seen = Seen.of(bo.send(Server.ticks.list()))
    expect seen.value.size == 2
    wait(2m)
    bo.send(Server.ticks.clear(1, seen))
    expect bo.send(Server.ticks.list()).is_empty()
  })
}
