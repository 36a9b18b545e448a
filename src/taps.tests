// Taps on the list's boxes, just as it changes under them.
import calls { Edit }
import test_tabs { BoundingBox, BrowserTab, becomes_true, css, in_row }
import server/scenarios { TestClient, wait }
import ../share/load { Load }
import ./account
import ./fixtures/example_station { agree_example }
import ./fixtures/requests { clear_ticks, enter_shortfall, load_named, offer, tick_off }
import ./loads
import ./main { play }
import ./ticks

with scenarios, test_tabs

const dropped = "That changed just as you pressed it, so nothing was done."

fn list_on_phone(person: TestClient, height: Int = 844) -> BrowserTab {
  tab = person.open_tab("/switch-off")
  tab.resize(390, height)
  wait(1s)
  tab
}

fn box_of(tab: BrowserTab, name: Str) -> BoundingBox { tab.bounding_box("{name} is off") }

// Puts a finger on that part of the screen, whatever is there now.
fn touch(tab: BrowserTab, box: BoundingBox) {
  page = tab.bounding_box(css("body"))
  (x, y) = (box.x + box.width / 2.0, box.y + box.height / 2.0)
  tab.finger_down(css("body"), x - page.x, y - page.y)
}

fn tap_at(tab: BrowserTab, box: BoundingBox) {
  touch(tab, box)
  tab.finger_up()
}

// Gives each saved tick, as in "Sauna by Ann", alphabetically.
fn saved_ticks(person: TestClient) -> List<Text> {
  ticks = person.send(Server.ticks.list())
  person.send(Server.loads.list())
    .filter_map(listed => {
      tick = try ticks.first_where(tick => tick.load_id == listed.id)
      Text("{listed.load.name} by {tick.person}")
    })
    .sorted()
}

test "a tap where a box has just been doesn't tick the load that's there now" {
  play(() => {
    (tech, ann, bo) = agree_example()
    is_offer = each(true, false)
    enter_shortfall(tech, if is_offer { 35_100 } else { 35_950 })
    phone = list_on_phone(bo)
    sauna = box_of(phone, "Sauna")
    if is_offer { offer(ann, "Laundry") } else { enter_shortfall(tech, 35_000) }
    wait(250ms)
    expect not box_of(phone, "Sauna").overlaps(sauna)
    tap_at(phone, sauna)
    expect saved_ticks(bo) == [] and phone.is_visible(dropped)

    wait(2s)
    phone.tap("Sauna is off")
    expect saved_ticks(bo) == ["Sauna by Bo"] and not phone.is_visible(dropped)
  })
}

test "a tap, a click or a key doesn't undo a tick that someone else has just made" {
  play(() => {
    (_, ann, bo) = agree_example()
    phone = list_on_phone(bo)
    way = each("tap", "click", "key")
    tick_off(ann, "Sauna")
    for is_late in [false, true] {
      wait(if is_late { 2s } else { 250ms })
      match way {
        "tap" => phone.tap("Sauna is off")
        "click" => phone.click("Sauna is off")
        else => phone.press_in("Sauna is off", "space")
      }

      expect saved_ticks(bo) == if is_late { [] } else { ["Sauna by Ann"] }
      expect phone.is_visible(dropped) != is_late
    }
  })
}

test "with nobody else doing anything, quick taps all count" {
  play(() => {
    bo = agree_example().2
    phone = list_on_phone(bo)
    for name in ["Coffee machine", "Bread oven", "Film projector"] {
      phone.tap("{name} is off")
      wait(500ms)
    }

    expect saved_ticks(bo) == ["Bread oven by Bo", "Coffee machine by Bo", "Film projector by Bo"]
  })
}

test "a tap on another box works at once, even after scrolling it to where the change was" {
  play(() => {
    (_, ann, bo) = agree_example()
    tick_off(ann, "Hot showers")
    phone = list_on_phone(bo)
    (sauna, music_room) = (box_of(phone, "Sauna"), box_of(phone, "Music room"))
    tick_off(ann, "Sauna")
    wait(100ms)
    phone.scroll_by(css("h1"), 0.0, music_room.y - sauna.y)
    tap_at(phone, sauna)
    expect saved_ticks(bo) == ["Hot showers by Ann", "Music room by Bo", "Sauna by Ann"]
  })
}

test "a finger that lands too soon doesn't count, however long it stays" {
  play(() => {
    (_, ann, bo) = agree_example()
    phone = list_on_phone(bo)
    tick_off(ann, "Sauna")
    wait(600ms)
    touch(phone, box_of(phone, "Sauna"))
    wait(300ms)
    phone.finger_up()
    expect saved_ticks(bo) == ["Sauna by Ann"] and phone.is_visible(dropped)
  })
}

test "a tap doesn't press a button that has taken a box's place" {
  play(() => {
    (tech, _, bo) = agree_example()
    enter_shortfall(tech, 25_000)
    phone = list_on_phone(bo, height: 4_000)
    earlier = phone.bounding_boxes(css(".breaker"))
    enter_shortfall(tech, 36_000)
    wait(250ms)
    button = phone.bounding_box(in_row("Gym, picked by Bo", css("button")))
    expect earlier.any(row => row.y <= button.y + button.height / 2.0 < row.y + row.height)
    tap_at(phone, button)
    expect phone.is_visible(dropped) and not phone.is_visible("Offered")
  })
}

test "someone else's change counts even if it comes with the answer to my own" {
  play(() => {
    (_, ann, bo) = agree_example()
    phone = list_on_phone(bo)
    phone.set_network(:late_request(2s))
    phone.tap("Music room is off")
    tick_off(ann, "Sauna")
    expect becomes_true(5s, () => phone.is_checked("Sauna is off"))
    phone.tap("Sauna is off")
    wait(5s)
    expect saved_ticks(bo) == ["Music room by Bo", "Sauna by Ann"] and phone.is_visible(dropped)
  })
}

test "after my own change to the figure, or clearing the ticks, a tap works at once" {
  play(() => {
    (tech, ann, _) = agree_example()
    tick_off(ann, "Sauna")
    phone = list_on_phone(tech)
    phone.click("Enter a shortfall")
    phone.type("Power in watts", "31000")
    phone.click("Save")
    phone.tap("Gym is off")
    expect saved_ticks(tech) == ["Gym by Technician", "Sauna by Ann"]
    phone.click("Clear ticks")
    phone.click("Clear them")
    phone.tap("Sauna is off")
    expect saved_ticks(tech) == ["Sauna by Technician"]
  })
}

test "a change that comes just after going back to the list counts too" {
  play(() => {
    (_, ann, bo) = agree_example()
    phone = list_on_phone(bo)
    phone.click("History")
    tick_off(ann, "Sauna")
    wait(2s)
    phone.back()
    phone.tap("Sauna is off")
    expect saved_ticks(bo) == ["Sauna by Ann"] and phone.is_visible(dropped)
  })
}

type Row = Int where 0 <= it < 6
type Hundreds = Int where 300 <= it <= 360

// Bo makes the last two on his own screen.
type Change =
  | toggle_tick(Row)
  | clear_ticks
  | enter(Hundreds)
  | offer_laundry
  | add_load
  | rename_ann
  | own_tick(Row)
  | own_offer

// The test's own steps add up to 70 ms before the finger lands.
table Pause | time: Duration {
  instant   | 50ms
  short     | 250ms
  longest   | 630ms
  over      | 750ms
}

fn names_on(tab: BrowserTab) -> List<Text> { tab.texts(css(".breaker b")) }

// A box's place and whether it's ticked, or none if it has left the list.
fn look_at(tab: BrowserTab, name: Str) -> (BoundingBox, Bool)? {
  if not names_on(tab).has(name) { return none }
  (box_of(tab, name), tab.is_checked("{name} is off"))
}

fn make(change: Change, round: Int, tech: TestClient, ann: TestClient, phone: BrowserTab) {
  names = names_on(phone)
  match change {
    :toggle_tick(row) => {
      is_off = phone.is_checked("{names[row]} is off")
      ann.send(Server.ticks.set(load_named(ann, names[row]).id, 1, not is_off))
    }
    :clear_ticks => clear_ticks(ann)
    :enter(hundreds) => enter_shortfall(tech, hundreds * 100)
    :offer_laundry => offer(ann, "Laundry")
    :add_load =>
      _ = tech.send(Server.loads.add(Load { name: "Fan {round}", watts: 9, place: "Hut" }))
    :rename_ann => {
      name = ann.send(Server.account.my_name())
      _ = ann.send(Server.account.rename(Edit.of(name, "{name} Featherstonehaugh")))
    }
    :own_tick(row) => phone.tap("{names[row]} is off")
    :own_offer => phone.tap(in_row("Gym, picked by Bo", css("button")))
  }
}

test "whatever has just changed, a tap does what was meant, or does nothing and says so" (
  rounds: [(Change, Pause, Row); 4],
) {
  set_time_limit(5m)
  play(() => {
    (tech, ann, bo) = agree_example()
    enter_shortfall(tech, 35_100)
    phone = list_on_phone(bo, height: 4_000)
    for round, (change, pause, row) in rounds {
      name = names_on(phone)[row]
      seen_earlier = look_at(phone, name)
      make(change, round, tech, ann, phone)
      wait(pause.time)

      // He aims at what he last took in, which includes his own change.
      has_noticed = pause is :over or change is (:own_tick(_) | :own_offer)
      shown = look_at(phone, name)
      (box, was_off) = (if has_noticed { shown } else { seen_earlier }) else continue
      at_first = saved_ticks(bo)
      tap_at(phone, box)
      if phone.is_visible(dropped) {
        expect shown != (box, was_off) and saved_ticks(bo) == at_first
      } else {
        expect saved_ticks(bo).any(tick => tick.starts_with(name)) != was_off
        expect saved_ticks(bo).filter(tick => not tick.starts_with(name))
          == at_first.filter(tick => not tick.starts_with(name))
      }

      wait(1s)
    }
  })
}
