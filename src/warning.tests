// What an unsafe list tells the crew to do.
import test_tabs { BrowserTab, css }
import server/scenarios { wait }
import ./fixtures { agree_example, enter_shortfall, set_capacity }
import ./main { play }

with scenarios, test_tabs

const pick_again = "This list is no longer safe. Tell the technician, and pick again."

fn essentials_over_by(excess: Str) -> Text {
  "The essentials alone are {excess} over what the backup gives. Tell the technician."
}

fn overload_of(excess: Str) -> Text {
  "Following this list would overload the generator by {excess}."
}

// Gives the warning's title, and then its lines.
fn warning_on(tab: BrowserTab) -> List<Text> {
  wait(2s)
  tab.texts(css(".danger :is(strong, p)"))
}

test "a shortfall that's too small for the essentials says so, and doesn't say to pick again" {
  play(() => {
    (tech, ann, _) = agree_example()
    enter_shortfall(tech, 20_000)
    expect ann.open_tab("/").is_visible("The switch-off list is no longer safe.")
    tab = ann.open_tab("/switch-off")
    tab.set_printing(each(false, true))
    expect warning_on(tab) == [essentials_over_by("4.45 kW"), overload_of("4.45 kW")]
    expect tab.is_visible(essentials_over_by("4.45 kW")) and not tab.screen().contains("pick again")
    enter_shortfall(tech, 24_449)
    expect warning_on(tab) == [essentials_over_by("1 W"), overload_of("1 W")]
    enter_shortfall(tech, 24_450)
    expect warning_on(tab).is_empty()
  })
}

test "so does a capacity that's too small for them, but not one that only the picks go over" {
  play(() => {
    (tech, ann, _) = agree_example()
    tab = ann.open_tab("/switch-off")
    set_capacity(tech, 20_000)
    expect warning_on(tab) == [essentials_over_by("4.45 kW"), overload_of("15.95 kW")]
    set_capacity(tech, 30_000)
    expect warning_on(tab) == [pick_again, overload_of("5.95 kW")]
  })
}
