import test_tabs { BrowserTab, css }
import server/scenarios { TestClient, kill, start, wait }
import ./fixtures/example_station { agree_example }
import ./fixtures/requests { end_shortfall, enter_shortfall, set_capacity }
import ./fixtures/small_station { start_small_picking }
import ./main { play }
import ./people { invited }

with scenarios, test_tabs

const notice_at_30 = "The backup is giving only 30 kW."

fn figure(person: TestClient) -> Int? { person.send(Server.shortfall.current())?.watts }

fn save_figure(tab: BrowserTab, typed: Str) {
  tab.type("Power in watts", typed)
  tab.click("Save")
}

test "a technician enters a shortfall, which everyone sees until it's ended" {
  play(() => {
    (tech, ann, _) = agree_example()
    wait(2h)
    (list, first_screen) = (tech.open_tab("/switch-off"), ann.open_tab("/"))
    list.click("Enter a shortfall")
    save_figure(list, "30000")
    kill()
    start([])
    wait(30s)
    expect first_screen.is_visible(notice_at_30)
    first_screen.click("See the list")
    expect first_screen.address() == "/switch-off"
      and first_screen.count(css(".shortfall button")) == 0
    expect first_screen.texts(css(".stats dd")).last() == "30 kW"

    list.set_printing(true)
    expect list.is_visible(notice_at_30) and not list.is_visible("End the shortfall")
    expect list.screen().contains("Entered by Technician on Mar 1, 2027, 11:00")
    list.set_printing(false)

    list.click("Change the figure")
    save_figure(list, "28000")
    expect list.is_visible("The backup is giving only 28 kW.")
    list.click("End the shortfall")
    list.click("End it")
    expect list.texts(css(".stats dd")).last() == "36 kW" and list.count(css(".alert")) == 0
    first_screen.click("Picking")
    expect first_screen.count(css(".alert")) == 0
  })
}

test "a shortfall needs an agreed list" {
  play(() => {
    (tech, _, _, _) = start_small_picking()
    expect not tech.open_tab("/switch-off").is_visible("Enter a shortfall")
    expect enter_shortfall(tech, 5_000) fails e and e.message == "A shortfall needs an agreed list."
  })
}

test "a shortfall is from 1 W to the capacity, and only a technician can enter or end it" {
  play(() => {
    (tech, ann, _) = agree_example()
    for watts in [none, some(-1), some(0), some(36_001)] {
      expect tech.send(Server.shortfall.enter(Edit.of(none, watts))) fails e
        and e.message == "Enter a whole number of watts, from 1 to 36,000."
    }

    expect not ann.open_tab("/switch-off").is_visible("Enter a shortfall")
    expect enter_shortfall(ann, 30_000) fails e and e.kind is :forbidden
    expect figure(ann) is none
    for watts in [1, 36_000] {
      enter_shortfall(tech, watts)
      expect end_shortfall(ann) fails e and e.kind is :forbidden
      expect figure(ann) == watts
    }
  })
}

test "a screen that hasn't caught up can't end the shortfall, or change it" {
  play(() => {
    (tech, _, _) = agree_example()
    enter_shortfall(tech, 30_000)
    second = tech.open_tab("/switch-off")
    second.set_network(:offline)
    enter_shortfall(tech, 28_000)
    if each(true, false) {
      second.click("End the shortfall")
      second.click("End it")
    } else {
      second.click("Change the figure")
      save_figure(second, "35000")
    }

    second.set_network(:ok)
    wait(30s)
    expect figure(tech) == 28_000 and second.has_text(css("body"), "changed")
    for shown in [none, some(30_000)] {
      expect tech.send(Server.shortfall.enter(Edit.of(shown, 35_000))) fails e
        and e.code == "changed_elsewhere"
    }
  })
}

test "a late request to end one shortfall doesn't end the next" {
  play(() => {
    (tech, _, _) = agree_example()
    enter_shortfall(tech, 30_000)
    seen = Seen.of(tech.send(Server.shortfall.current()) else panic("it was just entered"))
    end_shortfall(tech)
    wait(1s)
    enter_shortfall(tech, 30_000)
    expect tech.send(Server.shortfall.end(seen)) fails e and e.code == "changed_elsewhere"
  })
}

test "a capacity that's below the figure counts instead, for as long as it is" {
  play(() => {
    (tech, ann, _) = agree_example()
    enter_shortfall(tech, 34_000)
    set_capacity(tech, 30_000)
    expect ann.open_tab("/").is_visible(notice_at_30)
    expect tech.send(Server.shortfall.enter(Edit.of(34_000, 29_000))) fails e
      and e.code == "changed_elsewhere"
    set_capacity(tech, 36_000)
    expect figure(ann) == 34_000

    set_capacity(tech, 30_000)
    tab = invited("Cy", :technician).0.open_tab("/switch-off")
    tab.click("Change the figure")
    expect tab.value("Power in watts") == "30000"
    save_figure(tab, "30000")
    set_capacity(tech, 36_000)
    expect figure(ann) == 30_000 and tab.has_text(css(".shortfall"), "Entered by Cy")
  })
}
