import calls { Edit }
import test_tabs { BrowserTab, css }
import server/scenarios
import ./account
import ./fixtures { agree_example, load_named, starting }
import ./main { play }
import ./people { id_of, invited }
import ./picking

with scenarios, test_tabs

pub fn attendance_on(tab: BrowserTab) -> List<Text> { tab.texts(css(".attendance")) }

test "a list that one person picked says so, and names those who were left out" {
  play(() => {
    (tech, ann, _) = agree_example()
    list = ann.open_tab("/switch-off")
    expect attendance_on(list) == ["Taking part: Technician, Ann, and Bo"]

    tech.send(Server.people.invite("Di", "di@example.com", :crew))
    tech.send(starting(tech, [id_of(tech, "tech")]))
    lines: List<Text> = ["Taking part: Technician", "Left out: Ann and Bo"]
    first_screen = ann.open_tab("/")
    expect attendance_on(first_screen) == lines

    tech.send(Server.picking.pick(2, 0, load_named(tech, "Sauna").id))
    tech.send(Server.picking.pass(2, 1))
    for is_printing in [true, false] {
      list.reload()
      list.set_printing(is_printing)
      expect list.is_visible("Plan 2, agreed on Mar 1, 2027")
      expect lines.all(line => list.is_visible(line)) and not list.screen().contains("by the crew")
    }

    _ = invited("Cy")
    tech.send(Server.people.set_disabled(id_of(tech, "Bo"), true))
    _ = ann.send(Server.account.rename(Edit.of("Ann", "Zoe")))
    for address in ["/switch-off", "/", "/history/2"] {
      list.visit(address)
      expect attendance_on(list) == ["Taking part: Technician", "Left out: Bo and Zoe"]
    }

    list.visit("/history/1")
    expect attendance_on(list) == ["Taking part: Technician, Zoe, and Bo"]
  })
}
