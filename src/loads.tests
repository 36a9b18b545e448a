import test_tabs
import server/scenarios { anonymous }
import ./account { signed_in }
import ./main { play }

with scenarios

test "a new station has no loads, and a visitor can't ask for them" with test_tabs {
  play(() => {
    expect signed_in("tech").open_tab("/").is_visible("No loads have been listed yet.")
    expect anonymous().send(Server.loads.list()) fails e and e.kind is :signed_out
  })
}
