// What an unsafe list tells the crew to do.
import test_tabs { BrowserTab, css }
import server/scenarios { wait }
import ../share/load { Load }
import ../share/units { power }
import ./fixtures/example_station { agree_example }
import ./fixtures/requests {
  add_need, enter_shortfall, remove_load, set_capacity, starting, tick_off,
}
import ./fixtures/screens { due_on, steps_on }
import ./fixtures/small_station { agree_small_plan }
import ./loads
import ./main { play }
import ./people { id_of }
import ./picking

with scenarios, test_tabs

const pick_again = "This list is no longer safe. Tell the technician, and pick again."

fn essentials_over_by(excess: Str) -> Text {
  "The essentials alone are {excess} over what the backup gives. Tell the technician."
}

fn overload_of(excess: Str) -> Text {
  "Following this list would overload the generator by {excess}."
}

// Gives the warning's title, and then its lines.
fn warning_on(tab: BrowserTab) -> List<Text> {
  wait(2s)
  tab.texts(css(".danger :is(strong, p)"))
}

test "a shortfall that's too small for the essentials says so, and doesn't say to pick again" {
  play(() => {
    (tech, ann, _) = agree_example()
    enter_shortfall(tech, 20_000)
    expect ann.open_tab("/").is_visible("The switch-off list is no longer safe.")
    tab = ann.open_tab("/switch-off")
    tab.set_printing(each(false, true))
    expect warning_on(tab) == [essentials_over_by("4.45 kW"), overload_of("4.45 kW")]
    expect tab.is_visible(essentials_over_by("4.45 kW")) and not tab.screen().contains("pick again")
    enter_shortfall(tech, 24_449)
    expect warning_on(tab) == [essentials_over_by("1 W"), overload_of("1 W")]
    enter_shortfall(tech, 24_450)
    expect warning_on(tab).is_empty()
  })
}

test "so does a capacity that's too small for them, but not one that only the picks go over" {
  play(() => {
    (tech, ann, _) = agree_example()
    tab = ann.open_tab("/switch-off")
    set_capacity(tech, 20_000)
    expect warning_on(tab) == [essentials_over_by("4.45 kW"), overload_of("15.95 kW")]
    set_capacity(tech, 30_000)
    expect warning_on(tab) == [pick_again, overload_of("5.95 kW")]
  })
}

test "a load that's removed and added again is new, and overloads the list until its step is due" {
  play(() => {
    (tech, ann, _) = agree_example()
    tick_off(ann, "Sauna")
    remove_load(tech, "Sauna")
    sauna = Load { name: "Sauna", watts: 6_000, place: "Annex", breaker: "A4" }
    _ = tech.send(Server.loads.add(sauna))
    tab = ann.open_tab("/switch-off")
    expect tab.texts(css(".warning p"))
      == ["Sauna is new, so nobody has agreed to switch it off.", "Sauna has been removed."]
    expect tab.is_visible("0 of 5 ticked off, with 5.55 kW to go.")
    expect warning_on(tab) == [pick_again, overload_of("5.95 kW")]
    expect steps_on(tab)[0] == "1. Nobody picked these: Sauna. That leaves 35.95 kW on."

    enter_shortfall(tech, 36_000)
    expect warning_on(tab).is_empty() and due_on(tab) == ["1"]
    expect tab.is_visible("0 of 6 ticked off, with 11.55 kW to go.")
  })
}

// The small station's essentials draw 4,500 W, or 6,000 W with the water pump. Its plan keeps
// 9,700 W on.
type Hundreds = Int where 40 <= it <= 100

test "the list says to pick again just when that can make it safe" (
  capacity: Hundreds,
  figure: Hundreds?,
  heating_needs_pump: Bool,
) {
  set_time_limit(5m)
  play(() => {
    (tech, ann, _, _) = agree_small_plan()
    if figure is some(hundreds) { enter_shortfall(tech, hundreds * 100) }
    set_capacity(tech, capacity * 100)
    if heating_needs_pump { add_need(tech, "Heating", "Water pump") }
    tab = ann.open_tab("/switch-off")
    advice = warning_on(tab).first() else return

    // No picking keeps less on than one in which everyone passes.
    _ = tech.post_call(starting(tech, [id_of(tech, "Ann")]))
    if tech.send(Server.picking.is_under_way()) { ann.send(Server.picking.pass(2, 0)) }
    if warning_on(tab).is_empty() {
      expect advice == pick_again
    } else {
      essentials = if heating_needs_pump { 6_000 } else { 4_500 }
      expect advice == essentials_over_by(power(essentials - min(capacity, figure else 100) * 100))
    }
  })
}
