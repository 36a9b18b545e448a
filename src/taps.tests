// Taps on the list's boxes, just as it changes under them.
import test_tabs { BoundingBox, BrowserTab, css }
import server/scenarios { TestClient, wait }
import ./fixtures { agree_example, enter_shortfall, offer, tick_off }
import ./loads
import ./main { play }
import ./ticks

with scenarios, test_tabs

const dropped = "That changed just as you pressed it, so nothing was done."

fn list_on_phone(person: TestClient) -> BrowserTab {
  tab = person.open_tab("/switch-off")
  tab.resize(390, 844)
  wait(1s)
  tab
}

fn box_of(tab: BrowserTab, name: Str) -> BoundingBox { tab.bounding_box("{name} is off") }

// Puts a finger on that part of the screen, whatever is there now.
fn touch(tab: BrowserTab, box: BoundingBox) {
  page = tab.bounding_box(css("body"))
  (x, y) = (box.x + box.width / 2.0, box.y + box.height / 2.0)
  tab.finger_down(css("body"), x - page.x, y - page.y)
}

fn tap_at(tab: BrowserTab, box: BoundingBox) {
  touch(tab, box)
  tab.finger_up()
}

// Gives each saved tick, as in "Sauna by Ann", alphabetically.
fn saved_ticks(person: TestClient) -> List<Text> {
  ticks = person.send(Server.ticks.list())
  person.send(Server.loads.list())
    .filter_map(listed => {
      tick = try ticks.first_where(tick => tick.load_id == listed.id)
      Text("{listed.load.name} by {tick.person}")
    })
    .sorted()
}

test "a tap where a box has just been doesn't tick the load that's there now" {
  play(() => {
    (tech, ann, bo) = agree_example()
    is_offer = each(true, false)
    enter_shortfall(tech, if is_offer { 35_100 } else { 35_950 })
    phone = list_on_phone(bo)
    sauna = box_of(phone, "Sauna")
    if is_offer { offer(ann, "Laundry") } else { enter_shortfall(tech, 35_000) }
    wait(250ms)
    expect not box_of(phone, "Sauna").overlaps(sauna)
    tap_at(phone, sauna)
    expect saved_ticks(bo) == [] and phone.is_visible(dropped)

    wait(2s)
    phone.tap("Sauna is off")
    expect saved_ticks(bo) == ["Sauna by Bo"] and not phone.is_visible(dropped)
  })
}

test "a tap, a click or a key doesn't undo a tick that someone else has just made" {
  play(() => {
    (_, ann, bo) = agree_example()
    phone = list_on_phone(bo)
    way = each("tap", "click", "key")
    tick_off(ann, "Sauna")
    for is_late in [false, true] {
      wait(if is_late { 2s } else { 250ms })
      match way {
        "tap" => phone.tap("Sauna is off")
        "click" => phone.click("Sauna is off")
        else => phone.press_in("Sauna is off", "space")
      }

      expect saved_ticks(bo) == if is_late { [] } else { ["Sauna by Ann"] }
      expect phone.is_visible(dropped) != is_late
    }
  })
}

test "with nobody else doing anything, quick taps all count" {
  play(() => {
    bo = agree_example().2
    phone = list_on_phone(bo)
    for name in ["Coffee machine", "Bread oven", "Film projector"] {
      phone.tap("{name} is off")
      wait(500ms)
    }

    expect saved_ticks(bo) == ["Bread oven by Bo", "Coffee machine by Bo", "Film projector by Bo"]
  })
}
