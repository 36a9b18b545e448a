import test_tabs { css }
import server/scenarios { move_clock }
import ./account { signed_in }
import ./fixtures/example_station { example_steps }
import ./fixtures/screens { attendance_on, due_on, expect_new_edition, steps_on }
import ./main { play_with_files }

// The store of a scene that ran on the first release, whose types are in saved/0001. Cy joined, and
// was left out of `agree_example`. Ann ticked the sauna at once, and Bo the music room 23 hours on.
const first_release: [u8] = embed "old_data/state.0"

test "a plan and its ticks from the first release still open" with scenarios, test_tabs {
  play_with_files([("data/state.0", first_release)], () => {
    move_clock(24h)
    tab = signed_in("Cy").open_tab("/switch-off")
    expect tab.is_visible("Plan 1, agreed on Mar 1, 2027") and tab.count(css(".alert")) == 0
    expect attendance_on(tab) == ["Taking part: Technician, Ann, and Bo"]
    expect tab.is_visible("1 of 6 ticked off, with 11.05 kW to go.")
    expect tab.is_checked("Music room is off") and not tab.is_checked("Sauna is off")
    expect steps_on(tab) == example_steps
  })
}

// From the last release without editions, whose types are in saved/0004. After `agree_example`, the
// technician entered 31,000 W, and Ann offered the laundry and ticked the sauna.
const with_offers: [u8] = embed "old_data/with_offers.0"

test "a list from before there were editions has one, which rises" with scenarios, test_tabs {
  play_with_files([("data/state.0", with_offers)], () => {
    tab = signed_in("Ann").open_tab("/switch-off")
    expect tab.is_visible("Edition 1") and tab.is_checked("Sauna is off")
    expect tab.is_visible("Offered") and due_on(tab) == ["1"]
    expect_new_edition(tab, () => tab.click("Take it back"))

    technicians = signed_in("tech").open_tab("/switch-off")
    technicians.click("End the shortfall")
    expect_new_edition(tab, () => technicians.click("End it"))
  })
}
