// Someone else's change can move, tick or untick a box while a finger is on its way to it. This
// drops such a tap, wherever it lands, and says so. Stet's own guard is only for a mouse.
//
// It relies on three things elsewhere, each of which has a comment that names this file:
// - checklist.stet puts `data-load` on each box's row.
// - layout.stet has the header that can be in front of the boxes.
// - The list's screen makes only the changes that `TapGuard` counts as its own.
import browser
import ../../src/shortfall
import ../../src/step_offers
import ../../src/switch_off { SwitchOffList }
import ../../src/ticks { ShownTick }

const reaction_time = 700ms
const longest_press = 10s  // A shift is kept this long, for a finger that lands and stays.

// All that places and fills the boxes, and which of this page's own changes are being saved.
data Showing {
  list: SwitchOffList,
  ticks: List<ShownTick>,
  is_technician: Bool,
  ticking: List<Text>,  // load ids
  is_clearing: Bool,
  list_changes: Int,  // offers and shortfalls
}

// An answer to this page's own change can bring someone else's with it, so this goes by what
// differs. Each change to the list makes one edition.
fn Showing.has_only_own_changes(self, was: Showing) -> Bool {
  is_own_list = @list == was.list or 0 < @list.edition - was.list.edition <= was.list_changes
  added = @ticks.filter(tick => not was.ticks.has(tick))
  removed = was.ticks.filter(tick => not @ticks.has(tick) and @has_box_for(tick.load_id))
  is_own_list
    and @is_technician == was.is_technician
    and added.all(tick => was.ticking.has(tick.load_id))
    and removed.all(tick => was.ticking.has(tick.load_id) or was.is_clearing)
}

fn Showing.has_box_for(self, load_id: Str) -> Bool {
  @list.going_off.any(line => line.id == load_id)
}

data SeenBox { load_id: Text?, is_ticked: Bool, row: DOMRect }

fn load_of(row: browser.Element) -> Text? { row.get_attribute("data-load") }

fn boxes_on_screen() -> List<SeenBox> {
  document.query_selector_all("[data-load]").map(row => SeenBox {
    load_id: load_of(row),
    is_ticked: row.query_selector(":checked") is not none,
    row: row.get_bounding_client_rect(),
  })
}

fn page_on_screen() -> DOMRect { document.document_element.get_bounding_client_rect() }

// Where the boxes were in the window just before someone else's change, and just after.
data Shift { at: MonotonicTime, before: List<SeenBox>, after: List<SeenBox>, page: DOMRect }

// Whether the press would have done something else before the shift.
fn Shift.misleads(self, press: browser.PointerEvent) -> Bool {
  // A dialog or the navigation may be in front of the boxes.
  target = press.target_element else return false
  if target.closest("dialog, .shell > header") is not none { return false }

  if press.detail == 0 {
    // A key goes to its own box, wherever that has moved.
    focused = target.closest("[data-load]") else return false
    return @differs_for(box => box.load_id == load_of(focused))
  }

  // The person may have scrolled since.
  page = page_on_screen()
  (x, y) = (press.client_x - page.x + @page.x, press.client_y - page.y + @page.y)
  @differs_for(box => box.row.left <= x < box.row.right and box.row.top <= y < box.row.bottom)
}

fn Shift.differs_for(self, is_pressed: fn(SeenBox) -> Bool) -> Bool {
  was = @before.first_where(is_pressed)
  now = @after.first_where(is_pressed)
  was?.load_id != now?.load_id or was?.is_ticked != now?.is_ticked
}

// This goes round the whole screen, so that it can measure the boxes before that's drawn again.
pub view TapGuard(
  list: SwitchOffList,
  ticks: List<ShownTick>,
  is_technician: Bool,
  children: view(),
) {
  var shown: Showing? = none
  var shifts: List<Shift> = []
  var pressed_at: MonotonicTime? = none
  var was_dropped = false

  // List here every mutation that the list's screen can call. One that's missing is taken for
  // someone else's change, so the person's next tap may be dropped.
  live showing = Showing {
    list,
    ticks,
    is_technician,
    ticking: Server.ticks.set.pending.map(call => call.args.load_id),
    is_clearing: not Server.ticks.clear.pending.is_empty(),
    list_changes: Server.step_offers.offer.pending.size
      + Server.step_offers.take_back.pending.size
      + Server.shortfall.enter.pending.size
      + Server.shortfall.end.pending.size,
  }

  task notice_changes {
    restart on @showing

    if @shown is some(was) and not @showing.has_only_own_changes(was) { record_shift() }
    @shown = @showing
  }

  action record_shift() {
    overlap if running

    before = boxes_on_screen()
    await next_draw()
    now = Clock.monotonic()
    @shifts.retain(shift => now - shift.at < longest_press)
    @shifts.push(Shift { at: now, before, after: boxes_on_screen(), page: page_on_screen() })
  }

  // These hear a press before any control does.
  task listen {
    document.on_pointerdown(_ => @pressed_at = Clock.monotonic(), capture: true)
    document.on_click(press => check(press), capture: true)
    await until false
  }

  // A tap is judged by when the finger landed. A key's click has no such time, and no `detail`.
  fn check(press: browser.PointerEvent) {
    touched_at = @pressed_at.take()
    began = (if press.detail > 0 { touched_at } else { none }) else Clock.monotonic()
    recent = @shifts.filter(shift => began - shift.at <= reaction_time)
    @was_dropped = recent.any(shift => shift.misleads(press))
    if @was_dropped {
      press.prevent_default()
      press.stop_propagation()
    }
  }

  children()
  if @was_dropped {
    <p class="alert warning dropped screen-only" role="alert">
      "That changed just as you pressed it, so nothing was done."
    </p>
  }
}
