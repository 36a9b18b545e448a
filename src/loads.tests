import calls { Edit, Seen }
import test_tabs { BrowserTab, css, in_row, role }
import server/scenarios { anonymous }
import ./account { signed_in }
import ./fixtures/requests { load_named, remove_load }
import ./fixtures/small_station { set_up_small_station }
import ./main { play }
import ./people { invited }

with scenarios

test "a new station has no loads, and a visitor can't ask for them" with test_tabs {
  play(() => {
    expect signed_in("tech").open_tab("/loads").is_visible("No loads have been listed yet.")
    expect anonymous().send(Server.loads.list()) fails e and e.kind is :signed_out
  })
}

test "a technician adds a load that needs another, edits it and removes it" with test_tabs {
  play(() => {
    tab = set_up_small_station().open_tab("/loads")
    tab.click("Add a load")
    tab.type("Name", "Laundry")
    tab.type("Power in watts", "0")
    tab.type("Where it's switched off", "Annex")
    tab.type("Other loads that it needs", "water")
    tab.click(role(:option, "Water pump"))
    tab.click("Add")
    expect tab.is_visible("Enter a whole number of watts, from 1 to 10,000,000.")
    tab.type("Power in watts", "2050")
    tab.click("Add")
    expect cells(tab, "Laundry") == ["Laundry", "Comfort", "Annex", "", "Water pump", "2.05 kW"]

    tab.click("Edit Laundry")
    tab.click(role(:radio, "Essential"))
    tab.type("Breaker, if any", "A7")
    tab.click("Save")
    expect cells(tab, "Laundry") == ["Laundry", "Essential", "Annex", "A7", "Water pump", "2.05 kW"]

    tab.click("Edit Laundry")
    tab.click("Remove")
    tab.click("Remove it")
    expect not tab.is_visible("Laundry") and tab.count(css("dialog")) == 0
  })
}

fn cells(tab: BrowserTab, name: Str) -> List<Text> { tab.texts(in_row(name, css("td")))[..6] }

test "the crew see the loads, but can't change them" with test_tabs {
  play(() => {
    (gym, (ann, _)) = (load_named(set_up_small_station(), "Gym"), invited("Ann"))
    tab = ann.open_tab("/loads")
    expect cells(tab, "Gym") == ["Gym", "Comfort", "Annex", "A1", "Heating", "900 W"]
    expect not tab.is_visible("Add a load") and not tab.is_visible("Edit Gym")

    change = Edit.of(gym.load, Load { ..gym.load, watts: 1 })
    expect ann.send(Server.loads.add(gym.load)) fails e and e.kind is :forbidden
    expect ann.send(Server.loads.update(gym.id, change)) fails e and e.kind is :forbidden
    expect ann.send(Server.loads.remove(Seen.of(gym))) fails e and e.kind is :forbidden
  })
}

test "a load has its own name and breaker, and needs only others that are listed" {
  play(() => {
    tech = set_up_small_station()
    gym = load_named(tech, "Gym")
    expect tech.send(Server.loads.add(Load { ..gym.load, name: "gym " })) fails e
      and e.message == "There's already a load called Gym."
    expect tech.send(Server.loads.add(Load { ..gym.load, name: "Pool", needs: ["gone"] })) fails e
      and e.message == "One of the loads that it needs has been removed."

    expect tech.send(Server.loads.add(Load { ..gym.load, name: "Pool", breaker: "a1" })) fails e
      and e.message == "That breaker also switches Gym, so list them as one load."
    expect tech.send(Server.loads.add(Load { ..gym.load, needs: [gym.id, gym.id] })) fails e
      and e.message == "List each load that it needs once."
    _ = tech.send(Server.loads.add(Load { ..gym.load, name: "Pool", place: "Galley" }))

    needing_itself = Edit.of(gym.load, Load { ..gym.load, needs: [gym.id] })
    expect tech.send(Server.loads.update(gym.id, needing_itself)) fails e
      and e.message == "A load can't need itself."
    expect remove_load(tech, "Melter") fails e
      and e.message == "Water pump needs Melter, so change that first."
  })
}

test "a doubled space doesn't put a comfort on an essential's breaker" {
  play(() => {
    tech = signed_in("tech")
    surgery = Load {
      name: "Surgery",
      watts: 900,
      place: "Main block",
      kind: :essential,
      breaker: "M1",
    }

    _ = tech.send(Server.loads.add(surgery))
    kettle = Load { ..surgery, name: "Kettle", place: "Main  block", kind: :comfort }
    expect tech.send(Server.loads.add(kettle)) fails e
      and e.message == "That breaker also switches Surgery, so list them as one load."
  })
}

test "a load's name and place can't be invisible" {
  play(() => {
    (name, place) = each(("\u{ad}", "Annex"), ("Gym", "\u{200e}"))
    expect signed_in("tech").send(Server.loads.add(Load { name, watts: 900, place })) fails e
      and e.message == "Enter a name and a place that can be seen."
  })
}

test "a screen that's out of date can't overwrite or remove a load" {
  play(() => {
    tech = set_up_small_station()
    gym = load_named(tech, "Gym")
    _ = tech.send(Server.loads.update(gym.id, Edit.of(gym.load, Load { ..gym.load, watts: 950 })))
    late_change = Edit.of(gym.load, Load { ..gym.load, watts: 100 })
    expect tech.send(Server.loads.update(gym.id, late_change)) fails e
      and e.code == "changed_elsewhere"
    expect tech.send(Server.loads.remove(Seen.of(gym))) fails e and e.code == "changed_elsewhere"
    expect load_named(tech, "Gym").load.watts == 950
  })
}
