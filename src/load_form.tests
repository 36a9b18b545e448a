// What the form for a load shows is what gets saved.
import test_tabs { BrowserTab, css, role }
import server/scenarios { wait }
import ./fixtures/example_station { agree_example }
import ./fixtures/requests { enter_shortfall, load_named }
import ./fixtures/screens { due_on }
import ./loads
import ./main { play }
import ./switch_off

with scenarios, test_tabs

const needs_field = "Other loads that it needs"
const choose_or_clear = "Choose a load from the suggestions, or clear the text."

// Opens the form for Surgery or for a new load, and types 1,600 W. Returns its button.
fn begin_form(tab: BrowserTab, is_new: Bool) -> Text {
  if is_new {
    tab.click("Add a load")
    tab.type("Name", "Dentist")
    tab.type("Where it's switched off", "Annex")
  } else {
    tab.click("Edit Surgery")
  }

  tab.type("Power in watts", "1600")
  if is_new { "Add" } else { "Save" }
}

test "a need that's typed and not chosen stops the form, until it's cleared" {
  set_time_limit(5m)
  play(() => {
    tech = agree_example().0
    (tab, at_first) = (tech.open_tab("/loads"), tech.send(Server.loads.list()))
    edition = tech.send(Server.switch_off.in_force())?.edition
    is_new = each(false, true)
    button = begin_form(tab, is_new)
    (typed, cleared) = each(("Hot water tank", ""), ("Hot wa", "  "), ("Toaster", "\u{a0}"))
    tab.type(needs_field, typed)
    if each(true, false) { tab.press("tab") }
    tab.click(button)
    expect tab.is_visible(choose_or_clear) and tech.send(Server.loads.list()) == at_first
    expect tab.value(needs_field) == typed and tab.value("Power in watts") == "1600"
    expect tech.send(Server.switch_off.in_force())?.edition == edition

    tab.type(needs_field, cleared)
    tab.click(button)
    saved = load_named(tech, if is_new { "Dentist" } else { "Surgery" }).load
    expect tab.count(css("dialog")) == 0 and saved.watts == 1_600 and saved.needs.is_empty()
  })
}

test "a need that's chosen after a refusal is saved, and stays on in a shortfall" {
  play(() => {
    tech = agree_example().0
    tab = tech.open_tab("/loads")
    _ = begin_form(tab, false)
    tab.type(needs_field, "Hot water tank")
    tab.press("tab")
    tab.click("Save")
    expect tab.is_visible(choose_or_clear)
    tab.type("Power in watts", "1500")
    tab.click(needs_field)
    tab.click(role(:option, "Hot water tank"))
    expect not tab.is_visible(choose_or_clear)
    tab.click("Save")

    enter_shortfall(tech, 31_000)
    tab.click("Switch off")
    expect due_on(tab) == ["1", "2", "3", "4"]
    expect tab.texts(css(".leaves"))
      == ["34.65", "33.75", "31.55", "28.55"].map(left => Text("That leaves {left} kW on."))
    expect ["Hot water tank", "Water pump"].all(name => tab.texts(css(".staying-on b")).has(name))
  })
}

table Words | text: Str {
  whole     | "Hot water tank"
  part      | "pump"
  unknown   | "Toaster"
  padded    | " Wi-Fi, "
  spaces    | "  "
  nothing   | ""
}

type Key = tab | enter | escape | down | backspace
type Entry = type_in(Words) | press(Key) | click_suggestion | save

test "whatever is entered, a load is saved with just the needs that its form shows" (
  is_new: Bool,
  entries: [Entry; 6],
) {
  set_time_limit(5m)
  play(() => {
    tech = agree_example().0
    (tab, at_first) = (tech.open_tab("/loads"), tech.send(Server.loads.list()))
    button = begin_form(tab, is_new)
    for entry in entries[..] + [Entry.save] {
      (chips, text) = (chips_on(tab), tab.value(needs_field))
      match entry {
        :type_in(words) => tab.type(needs_field, words.text)
        :press(key) => tab.press_in(needs_field, key.name)
        :click_suggestion => {
          if tab.texts(css("[role=option]")).first() is some(name) {
            tab.click(role(:option, name))
          }
        }
        :save => tab.click(button)
      }

      wait(1s)
      all_loads = tech.send(Server.loads.list())
      is_saved = all_loads != at_first
      if entry is :save { expect is_saved == text.is_blank() }
      if is_saved {
        saved = load_named(tech, if is_new { "Dentist" } else { "Surgery" }).load
        needed = all_loads.filter(other => saved.needs.has(other.id))
        expect text.is_blank() and Set.of(needed.map(other => Text(other.load.name))) == chips
      }

      if tab.count(css("dialog")) == 0 { return }
    }
  })
}

fn chips_on(tab: BrowserTab) -> Set<Text> {
  Set.of(tab.texts(css(".needs .chip")).map(chip => chip.replace(" ×", "")))
}
