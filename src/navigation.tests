import test_tabs { css }
import server/scenarios
import ./account { signed_in }
import ./main { play }

test "each link in the header leads to its screen" with scenarios, test_tabs {
  play(() => {
    tab = signed_in("tech").open_tab("/account")
    links: List<(Text, Text)> = [
      ("Picking", "/"),
      ("Switch off", "/switch-off"),
      ("Loads", "/loads"),
      ("History", "/history"),
      ("Crew", "/crew"),
    ]

    expect tab.texts(css("nav a")) == links.map(link => link.0)
    for (label, address) in links {
      tab.click(css("nav a", text: label))
      expect tab.address() == address and tab.texts(css("nav [aria-current]")) == [label]
    }
  })
}
