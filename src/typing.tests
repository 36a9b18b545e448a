// Types the same words in generated ways, wherever the app compares what people have typed.
import calls { Edit }
import test_tabs { css }
import unicode
import server/scenarios
import ../share/load { Load }
import ./account { signed_in }
import ./fixtures/requests { change_load, set_capacity, starting, tick_off }
import ./loads
import ./main { play }
import ./people { id_of }
import ./switch_off
import ./ticks

with scenarios

table Gap  | text: Str {
  space    | " "
  doubled  | "  "
  tab      | "\t"
  no_break | "\u{a0}"
}

table Unseen  | text: Str {
  nothing     | ""
  zero_width  | "\u{200b}"
  soft_hyphen | "\u{ad}"
  direction   | "\u{200e}"
}

data Typing { gap: Gap, is_padded: Bool, unseen: Unseen, is_upper: Bool, splits_accents: Bool }

fn Typing.of(self, words: Str) -> Text {
  var typed = words.replace(" ", "{@unseen.text}{@gap.text}")
  if @is_padded { typed = "{@unseen.text}{@gap.text}{typed}{@gap.text}" }
  if @is_upper { typed = unicode.upper(typed) }
  if @splits_accents { unicode.nfd(typed) } else { typed }
}

const urn = Load { name: "Tea urn", watts: 900, place: "Café hut", breaker: "C 1" }

test "however it's typed, a name or a breaker that's taken is refused" (typing: Typing) {
  play(() => {
    tech = signed_in("tech")
    tech.send(Server.people.invite("Zoë Lee", "zoe@example.com", :crew))
    expect tech.send(Server.people.invite(typing.of("Zoë Lee"), "z@example.com", :crew)) fails e
      and e.message.starts_with("Someone else is called Zoë Lee.")
    expect tech.send(Server.account.rename(Edit.of("Technician", typing.of("Zoë Lee")))) fails e
      and e.message.starts_with("Someone else is called Zoë Lee.")
    _ = tech.send(Server.account.rename(Edit.of("Technician", typing.of("Zoë Li"))))

    _ = tech.send(Server.loads.add(urn))
    other = Load { ..urn, name: "Tea tray", place: typing.of(urn.place), breaker: typing.of("C 2") }
    expect tech.send(Server.loads.add(Load { ..other, name: typing.of(urn.name) })) fails e
      and e.message == "There's already a load called Tea urn."
    expect tech.send(Server.loads.add(Load { ..other, breaker: typing.of(urn.breaker) })) fails e
      and e.message.starts_with("That breaker also switches Tea urn")
    _ = tech.send(Server.loads.add(other))
  })
}

test "however it's typed, a place has one card, with its breakers in order" (typing: Typing)
    with test_tabs {
  play(() => {
    tech = signed_in("tech")
    for load in [
      Load { ..urn, name: "Drill", place: "Workshop" },
      Load { ..urn, name: "Oven", breaker: "C 10" },
      Load { ..urn, name: "Grill", place: typing.of(urn.place), breaker: typing.of("C 2") },
      urn,
      Load { ..urn, name: "Gym", place: "Annex" },
    ] {
      _ = tech.send(Server.loads.add(load))
    }

    // Nothing fits, so they all go on the list at once.
    set_capacity(tech, 1)
    tech.send(starting(tech, [id_of(tech, "tech")]))
    expect tech.open_tab("/switch-off").texts(css(".places h2, .places b"))
      == ["Annex", "Gym", "Café hut", "Tea urn", "Grill", "Oven", "Workshop", "Drill"]
  })
}

test "however it's typed again, a load hasn't changed, and keeps its tick" (typing: Typing) {
  play(() => {
    tech = signed_in("tech")
    _ = tech.send(Server.loads.add(urn))
    set_capacity(tech, 1)
    tech.send(starting(tech, [id_of(tech, "tech")]))
    tick_off(tech, urn.name)
    change_load(tech, urn.name, load => Load {
      ..load,
      name: typing.of(urn.name),
      place: typing.of(urn.place),
      breaker: typing.of(urn.breaker),
    })

    expect tech.send(Server.switch_off.in_force()) is some(list) and list.changes.is_empty()
    expect tech.send(Server.ticks.list()).size == 1
  })
}
