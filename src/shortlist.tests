import test_tabs { css }
import server/scenarios
import ./fixtures/requests { load_named }
import ./fixtures/small_station { start_small_picking }
import ./main { play }

test "starred comforts come first, for just the person who starred them" with scenarios, test_tabs {
  play(() => {
    (_, ann, bo, _) = start_small_picking()
    tab = bo.open_tab("/")
    tab.click("Star Sauna")
    tab.click("Star Gym")
    tab.reload()
    expect tab.texts(css("#fitting h3")) == ["Gym", "Sauna", "Cinema", "Coffee", "Greenhouse"]
    expect ann.open_tab("/").texts(css("#fitting h3"))[0] == "Cinema"

    tab.click("Star Gym")
    expect tab.texts(css("#fitting h3")) == ["Sauna", "Cinema", "Coffee", "Greenhouse", "Gym"]
    expect bo.send(Server.shortlist.set(load_named(bo, "Heating").id, true)) fails e
      and e.message == "Only a comfort can go on your shortlist."
  })
}
