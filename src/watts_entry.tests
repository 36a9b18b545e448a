// The dialogs in which a technician enters a shortfall or the capacity.
import test_tabs { BrowserTab, css }
import server/scenarios
import ./fixtures/example_station { agree_example }
import ./main { play }

with scenarios, test_tabs

const no_figure = "1 kW is 1000 watts."

// Types in the field, and returns what the dialog then makes of it.
fn reading_of(tab: BrowserTab, field: Str, typed: Str) -> List<Text> {
  tab.type(field, typed)
  tab.texts(css("dialog output"))
}

fn is_open(tab: BrowserTab) -> Bool { tab.count(css("dialog")) > 0 }

test "a shortfall's dialog reads back any figure, and saves one that's within the capacity" {
  play(() => {
    tab = agree_example().0.open_tab("/switch-off")
    tab.click("Enter a shortfall")
    expect tab.texts(css("dialog output")) == [no_figure]
    for (typed, reading) in [("36001", "36.001 kW"), ("10000001", "10,000.001 kW"), ("0", "0 W")] {
      expect reading_of(tab, "Power in watts", typed) == ["That's {reading}."]
      tab.click("Save")
      expect is_open(tab) and tab.is_visible("Enter a whole number of watts, from 1 to 36,000.")
    }

    expect reading_of(tab, "Power in watts", "31500") == ["That's 31.5 kW."]
    tab.click("Save")
    expect not is_open(tab) and tab.is_visible("The backup is giving only 31.5 kW.")
  })
}

test "the capacity's dialog reads back and saves only a figure that's in range" {
  play(() => {
    tab = agree_example().0.open_tab("/loads")
    tab.click("Set capacity")
    for typed in ["10000001", "0"] {
      expect reading_of(tab, "Capacity in watts", typed) == [no_figure]
      tab.click("Save")
      expect is_open(tab) and tab.is_visible("Enter a whole number of watts, from 1 to 10,000,000.")
    }

    expect reading_of(tab, "Capacity in watts", "36500") == ["That's 36.5 kW."]
    tab.click("Save")
    expect not is_open(tab) and tab.texts(css(".stats dt + dd"))[1] == "36.5 kW"
  })
}
