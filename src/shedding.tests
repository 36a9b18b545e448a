import calls { Edit, Seen }
import test_tabs { BrowserTab, css }
import server/scenarios { TestClient }
import ../share/load { Load }
import ./account
import ./fixtures {
  add_hot_tub_and_rewire, add_need, agree_example, change_load, load_named, start_plan_2,
}
import ./loads
import ./main { play }
import ./picking

with scenarios, test_tabs

const heading = "If the backup gives less"

// Gives each step's number, its title, its loads' names and what it leaves on.
pub fn steps_on(tab: BrowserTab) -> List<Text> {
  List.filled_by(tab.count(css(".step")), i => {
    part = ".step:nth-child({i + 1})"
    title = tab.texts(css("{part} .step-number, {part} h3")).join(". ")
    names = tab.texts(css("{part} b")).join(", ")
    "{title}: {names}. {tab.texts(css("{part} .leaves")).join("")}"
  })
}

pub const example_steps: List<Text> = [
  "1. Gym, picked by Bo: Gym. That leaves 34.65 kW on.",
  "2. Video calls home, picked by Bo: Satellite dish, Wi-Fi, Video calls home. "
    + "That leaves 33.75 kW on.",
  "3. Laundry, picked by Ann: Laundry, Hot water tank. That leaves 28.55 kW on.",
  "4. Greenhouse, picked by Technician: Annex ventilation, Greenhouse, Water pump. "
    + "That leaves 24.45 kW on.",
]

test "the list and its printout give up the picks in steps, the latest first" {
  play(() => {
    (_, ann, bo) = agree_example()
    tab = ann.open_tab("/switch-off")
    tab.set_printing(each(false, true))
    expect tab.is_visible(heading) and steps_on(tab) == example_steps
    expect tab.screen().contains("go down these steps until the backup can carry what's left.")
    expect tab.is_visible("That leaves 34.65 kW on.") and tab.is_visible("Annex A3")
    expect tab.texts(css(".step:first-child .step-line :is(b, small, .number)"))
      == ["Gym", "Annex A3", "1.3 kW"]
    expect tab.texts(css(".step:nth-child(3) :is(small, .number)"))
      == ["Main block M8", "2.2 kW", "Plant room P5", "3 kW"]
    expect tab.texts(css(".staying-on :is(b, small)")).join("|").contains("Surgery|Main block M3")

    _ = bo.send(Server.account.rename(Edit.of("Bo", "Zed")))
    tab.reload()
    expect steps_on(tab) == example_steps.map(step => step.replace("by Bo", "by Zed"))
  })
}

test "the steps follow today's loads, kinds and needs" {
  play(() => {
    (tech, ann, _) = agree_example()
    add_hot_tub_and_rewire(tech)
    tab = ann.open_tab("/switch-off")
    expect tab.count(css(".breaker")) == 6
    expect tab.texts(css(".danger p"))
      == ["Following this list would overload the generator by 1.95 kW."]
    expect steps_on(tab) == [
      "1. Nobody picked these: Hot tub. That leaves 35.95 kW on.",
      "2. Gym, picked by Bo: Gym. That leaves 34.65 kW on.",
      "3. Video calls home, picked by Bo: Video calls home. That leaves 34.55 kW on.",
      "4. Laundry, picked by Ann: Laundry, Hot water tank. That leaves 29.35 kW on.",
      "5. Greenhouse, picked by Technician: Annex ventilation, Greenhouse, Wi-Fi, Water pump. "
        + "That leaves 25.1 kW on.",
    ]

    change_load(tech, "Gym", load => Load { ..load, kind: :essential })
    change_load(tech, "Laundry", load => Load { ..load, name: "Washer" })
    tab.reload()
    expect steps_on(tab) == [
      "1. Nobody picked these: Hot tub. That leaves 35.95 kW on.",
      "2. Video calls home, picked by Bo: Video calls home. That leaves 35.85 kW on.",
      "3. Washer, picked by Ann: Washer, Hot water tank. That leaves 30.65 kW on.",
      "4. Greenhouse, picked by Technician: Greenhouse, Wi-Fi, Water pump. That leaves 27 kW on.",
    ]
  })
}

test "loads that need each other go off together, and a removed pick's needs go first" {
  play(() => {
    (tech, ann, _) = agree_example()
    add_need(tech, "Water pump", "Hot water tank")
    tech.send(Server.loads.remove(Seen.of(load_named(tech, "Video calls home"))))
    expect steps_on(ann.open_tab("/switch-off")) == [
      "1. Nobody picked these: Satellite dish, Wi-Fi. That leaves 35.05 kW on.",
      "2. Gym, picked by Bo: Gym. That leaves 33.75 kW on.",
      "3. Laundry, picked by Ann: Laundry. That leaves 31.55 kW on.",
      "4. Greenhouse, picked by Technician: Annex ventilation, Greenhouse, Water pump, "
        + "Hot water tank. That leaves 24.45 kW on.",
    ]
  })
}

test "a plan in which everyone passes has no steps, and no section for them" {
  play(() => {
    (tech, ann, bo) = agree_example()
    start_plan_2(tech)
    for turn, person in [tech, copy ann, bo] { person.send(Server.picking.pass(2, turn)) }
    tab = ann.open_tab("/switch-off")
    expect tab.is_visible("Plan 2, agreed on Mar 1, 2027") and not tab.is_visible(heading)
  })
}
