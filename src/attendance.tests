import calls { Edit }
import test_tabs
import server/scenarios
import ./account
import ./fixtures/example_station { agree_example }
import ./fixtures/requests { pick, set_capacity, starting }
import ./fixtures/screens { attendance_on }
import ./fixtures/small_station { set_up_small_station }
import ./main { play }
import ./people { id_of, invited }
import ./picking

with scenarios, test_tabs

test "a list that one person picked says so, and names those who were left out" {
  play(() => {
    (tech, ann, _) = agree_example()
    list = ann.open_tab("/switch-off")
    expect attendance_on(list) == ["Taking part: Technician, Ann, and Bo"]

    tech.send(Server.people.invite("Di", "di@example.com", :crew))
    tech.send(starting(tech, [id_of(tech, "tech")]))
    lines: List<Text> = ["Taking part: Technician", "Left out: Ann and Bo"]
    first_screen = ann.open_tab("/")
    expect attendance_on(first_screen) == lines

    pick(tech, "Sauna", turn: 0, plan_number: 2)
    tech.send(Server.picking.pass(2, 1))
    for is_printing in [true, false] {
      list.reload()
      list.set_printing(is_printing)
      expect list.is_visible("Plan 2, agreed on Mar 1, 2027")
      expect lines.all(line => list.is_visible(line)) and not list.screen().contains("by the crew")
    }

    _ = invited("Cy")
    tech.send(Server.people.set_disabled(id_of(tech, "Bo"), true))
    _ = ann.send(Server.account.rename(Edit.of("Ann", "Zoe")))
    for address in ["/switch-off", "/", "/history/2"] {
      list.visit(address)
      expect attendance_on(list) == ["Taking part: Technician", "Left out: Bo and Zoe"]
    }

    list.visit("/history/1")
    expect attendance_on(list) == ["Taking part: Technician, Zoe, and Bo"]
  })
}

// How things stand with someone as a picking starts. The order goes by `rank`.
type Standing = taking_part(rank: u8) | left_out | unaccepted | disabled

// They join in this order, which isn't the alphabet's. Nor is the order of their bytes.
const joining: [Str] = ["Zed", "bo", "Cy", "ann"]
const alphabetical: [Str] = ["ann", "bo", "Cy", "Technician", "Zed"]

fn line(label: Str, names: [Text]) -> List<Text> {
  match names {
    [] => []
    [only] => ["{label}: {only}"]
    [first, second] => ["{label}: {first} and {second}"]
    [.., last] => ["{label}: {names[..names.size - 1].join(", ")}, and {last}"]
  }
}

test "every plan names those who took part, and all the others who could have" (
  standings: [Standing; 4],
  technicians_rank: u8?,
) {
  set_time_limit(5m)
  play(() => {
    tech = set_up_small_station()
    var order = List<(u8, Text, Text)>(), left_out = List<Text>()
    for i, name in joining {
      match standings[i] {
        :taking_part(rank) => order.push((rank, Text(name), invited(name).1))
        :left_out => {
          _ = invited(name)
          left_out.push(name)
        }
        :unaccepted => tech.send(Server.people.invite(name, "{name}@example.com", :crew))
        :disabled => tech.send(Server.people.set_disabled(invited(name).1, true))
      }
    }

    if technicians_rank is none and not order.is_empty() {
      left_out.push("Technician")
    } else {
      order.push((technicians_rank else 0, "Technician", id_of(tech, "tech")))
    }

    order.sort()
    expected = line("Taking part", order.map(seat => seat.1))
      + line("Left out", alphabetical.map(name => Text(name)).filter(name => left_out.has(name)))

    // Nothing fits in plan 1, so it's agreed at once. Plan 2 is called off, and plan 3 goes on.
    set_capacity(tech, 4_500)
    tech.send(starting(tech, order.map(seat => seat.2)))
    set_capacity(tech, 10_000)
    tech.send(starting(tech, order.map(seat => seat.2)))
    tech.send(Server.picking.call_off(2))
    tech.send(starting(tech, order.map(seat => seat.2)))

    // What becomes of the accounts afterward makes no difference.
    for person in tech.send(Server.people.list()) {
      if person.is_invited {
        tech.send(Server.people.withdraw(person.id))
      } else if person.may_change {
        tech.send(Server.people.set_disabled(person.id, not person.is_disabled))
      }
    }

    for address in ["/switch-off", "/history/1", "/history/2", "/"] {
      expect attendance_on(tech.open_tab(address)) == expected
    }
  })
}
