// When a list is unsafe, which screens say so, and what it tells the crew to do.
import test_tabs { BrowserTab, css }
import server/scenarios { wait }
import ../share/load { Load }
import ../share/units { power }
import ./fixtures/example_station { agree_example }
import ./fixtures/requests {
  add_need, change_load, enter_shortfall, load_named, remove_load, set_capacity, starting, tick_off,
}
import ./fixtures/screens { due_on, printout_notice, steps_on }
import ./fixtures/small_station { agree_small_plan }
import ./loads
import ./main { play }
import ./people { id_of }
import ./picking

with scenarios, test_tabs

const unsafe_notice = "The switch-off list is no longer safe."
const pick_again = "This list is no longer safe. Tell the technician, and pick again."

fn essentials_over_by(excess: Str) -> Text {
  "The essentials alone are {excess} over what the backup gives. Tell the technician."
}

fn overload_of(excess: Str) -> Text {
  "Following this list would overload the generator by {excess}."
}

// Gives the warning's title, and then its lines.
fn warning_on(tab: BrowserTab) -> List<Text> {
  wait(2s)
  tab.texts(css(".danger :is(strong, p)"))
}

// ## The list's warning

test "a list warns if it would now overload the generator, or cut off an essential" {
  play(() => {
    (tech, ann, _, _) = agree_small_plan()
    set_capacity(tech, 9_900)
    _ = tech.send(Server.loads.add(Load { name: "Kiln", watts: 450, place: "Annex" }))
    change_load(tech, "Water pump", load => Load { ..load, kind: :essential })
    tab = ann.open_tab("/loads")
    expect tab.is_visible(printout_notice)
    tab.click("See why")
    expect tab.texts(css(".danger p")) == [
      "Melter is on this list, but now has to stay on.",
      "Water pump is on this list, but now has to stay on.",
      "Following this list would overload the generator by 250 W.",
    ]
    expect tab.texts(css(".warning p")) == [
      "The generator now carries 9.9 kW, and not 10 kW.",
      "Water pump is now marked as essential.",
      "Kiln is new, so nobody has agreed to switch it off.",
    ]
  })
}

test "a list warns if an essential has come to need something on it" {
  play(() => {
    (tech, ann, _, _) = agree_small_plan()
    melter = load_named(tech, "Melter").id
    change_load(tech, "Fuel pump", load => Load { ..load, needs: [melter] })
    expect ann.open_tab("/switch-off").texts(css(".danger p"))
      == ["Melter is on this list, but now has to stay on."]
  })
}

test "a list warns if a picked comfort has come to need something on it" {
  play(() => {
    (tech, ann, _, _) = agree_small_plan()
    pump = load_named(tech, "Water pump").id
    change_load(tech, "Sauna", load => Load { ..load, needs: [pump] })
    expect ann.open_tab("/switch-off").texts(css(".danger p"))
      == ["Water pump is on this list, but Sauna stays on and now needs it."]
    expect tech.open_tab("/loads").is_visible("See why")
  })
}

// ## What it says to do

test "a shortfall that's too small for the essentials says so, and doesn't say to pick again" {
  play(() => {
    (tech, ann, _) = agree_example()
    enter_shortfall(tech, 20_000)
    expect ann.open_tab("/").is_visible(unsafe_notice)
    tab = ann.open_tab("/switch-off")
    tab.set_printing(each(false, true))
    expect warning_on(tab) == [essentials_over_by("4.45 kW"), overload_of("4.45 kW")]
    expect tab.is_visible(essentials_over_by("4.45 kW")) and not tab.screen().contains("pick again")
    enter_shortfall(tech, 24_449)
    expect warning_on(tab) == [essentials_over_by("1 W"), overload_of("1 W")]
    enter_shortfall(tech, 24_450)
    expect warning_on(tab).is_empty()
  })
}

test "so does a capacity that's too small for them, but not one that only the picks go over" {
  play(() => {
    (tech, ann, _) = agree_example()
    tab = ann.open_tab("/switch-off")
    set_capacity(tech, 20_000)
    expect warning_on(tab) == [essentials_over_by("4.45 kW"), overload_of("15.95 kW")]
    set_capacity(tech, 30_000)
    expect warning_on(tab) == [pick_again, overload_of("5.95 kW")]
  })
}

test "a load that's removed and added again is new, and overloads the list until its step is due" {
  play(() => {
    (tech, ann, _) = agree_example()
    tick_off(ann, "Sauna")
    remove_load(tech, "Sauna")
    sauna = Load { name: "Sauna", watts: 6_000, place: "Annex", breaker: "A4" }
    _ = tech.send(Server.loads.add(sauna))
    tab = ann.open_tab("/switch-off")
    expect tab.texts(css(".warning p"))
      == ["Sauna is new, so nobody has agreed to switch it off.", "Sauna has been removed."]
    expect tab.is_visible("0 of 5 ticked off, with 5.55 kW to go.")
    expect warning_on(tab) == [pick_again, overload_of("5.95 kW")]
    expect steps_on(tab)[0] == "1. Nobody picked these: Sauna. That leaves 35.95 kW on."

    enter_shortfall(tech, 36_000)
    expect warning_on(tab).is_empty() and due_on(tab) == ["1"]
    expect tab.is_visible("0 of 6 ticked off, with 11.55 kW to go.")
  })
}

// The small station's essentials draw 4,500 W, or 6,000 W with the water pump. Its plan keeps
// 9,700 W on.
type Hundreds = Int where 40 <= it <= 100

test "the list says to pick again just when that can make it safe" (
  capacity: Hundreds,
  figure: Hundreds?,
  heating_needs_pump: Bool,
) {
  set_time_limit(5m)
  play(() => {
    (tech, ann, _, _) = agree_small_plan()
    if figure is some(hundreds) { enter_shortfall(tech, hundreds * 100) }
    set_capacity(tech, capacity * 100)
    if heating_needs_pump { add_need(tech, "Heating", "Water pump") }
    tab = ann.open_tab("/switch-off")
    advice = warning_on(tab).first() else return

    // No picking keeps less on than one in which everyone passes.
    _ = tech.post_call(starting(tech, [id_of(tech, "Ann")]))
    if tech.send(Server.picking.is_under_way()) { ann.send(Server.picking.pass(2, 0)) }
    if warning_on(tab).is_empty() {
      expect advice == pick_again
    } else {
      essentials = if heating_needs_pump { 6_000 } else { 4_500 }
      expect advice == essentials_over_by(power(essentials - min(capacity, figure else 100) * 100))
    }
  })
}

// ## The first screen

test "everyone's first screen warns of an unsafe list, until another is agreed" {
  play(() => {
    (tech, ann, _) = agree_example()
    set_capacity(tech, 35_950)
    tabs = [ann.open_tab("/"), tech.open_tab("/")]
    expect tabs.all(tab => tab.count(css(".alert")) == 0)

    set_capacity(tech, 35_949)
    wait(5s)
    expect tabs.all(tab => tab.is_visible(unsafe_notice) and tab.is_visible("Plan 1 is agreed"))
    expect tabs[0].texts(css(".meter dd")) == ["24.45 kW", "11.5 kW", "50 W", "36 kW"]
    expect tabs[0].count(css(".alert + .panel")) == 1
    tabs[0].click("See why")
    expect tabs[0].texts(css(".danger p"))
      == ["Following this list would overload the generator by 1 W."]
    tabs[0].click("Picking")

    tech.send(starting(tech, [id_of(tech, "Ann")]))
    wait(5s)
    expect tabs.all(tab => tab.is_visible(unsafe_notice) and tab.is_visible("Round 1"))
    tech.send(Server.picking.call_off(2))
    wait(5s)
    expect tabs.all(
      tab => tab.is_visible(unsafe_notice) and tab.is_visible("Plan 2 was called off")
    )

    tech.send(starting(tech, [id_of(tech, "Ann")]))
    ann.send(Server.picking.pass(3, 0))
    wait(5s)
    expect tabs.all(tab => tab.count(css(".alert")) == 0 and tab.is_visible("Plan 3 is agreed"))
  })
}

type Capacity = Int where 9_000 <= it <= 11_000

// Each of these can make the small station's list unsafe or safe again, or looks as if it could.
type Event =
  | set_capacity(Capacity)
  | mark_melter(is_essential: Bool)
  | wire_sauna(needs_pump: Bool)
  | move_gym
  | start_and_call_off
  | agree_another

test "whatever happens, the first screen warns just when the list does" (events: [Event; 8]) {
  set_time_limit(5m)
  play(() => {
    (tech, ann, _, _) = agree_small_plan()
    (first_screen, list) = (ann.open_tab("/"), ann.open_tab("/switch-off"))
    (ann_id, pump) = (id_of(tech, "Ann"), load_named(tech, "Water pump").id)
    for i, event in events {
      next = tech.send(Server.picking.proposal())
      match event {
        :set_capacity(watts) => set_capacity(tech, watts)
        :mark_melter(is_essential) => change_load(tech, "Melter", load => Load {
          ..load,
          kind: if is_essential { :essential } else { :support },
        })
        :wire_sauna(needs_pump) => change_load(tech, "Sauna", load => Load {
          ..load,
          needs: if needs_pump { [pump] } else { [] },
        })
        :move_gym => change_load(tech, "Gym", load => Load { ..load, breaker: "B{i}" })
        :start_and_call_off | :agree_another => {
          tech.send(starting(tech, [ann_id]))
          expect_the_same_warning(first_screen, list)
          if event is :agree_another {
            ann.send(Server.picking.pass(next.plan_number, 0))
          } else {
            tech.send(Server.picking.call_off(next.plan_number))
          }
        }
      }

      expect_the_same_warning(first_screen, list)
    }
  })
}

fn expect_the_same_warning(first_screen: BrowserTab, list: BrowserTab) {
  wait(2s)
  expect first_screen.is_visible(unsafe_notice) == list.is_visible(css(".danger"))
}
