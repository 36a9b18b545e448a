// Plays pickings on generated stations through the real page and server, and compares the screens
// with a model that's written from the brief. It shares no code with them.
import calls { Edit }
import test_tabs { BrowserTab, css }
import server/scenarios { TestClient }
import ../share/load { Kind, Load }
import ./account { signed_in }
import ./fixtures/requests { set_capacity, starting }
import ./loads
import ./main { play }
import ./people { invited }

// With these few watts, exact fits are common, and no figure reaches a kilowatt.
type Position = Int where 0 <= it < 6
type Draw = Int where 1 <= it <= 4
type Spare = Int where 0 <= it <= 14
type CrewSize = Int where 1 <= it <= 3
type Links = List<(Position, Position)> where it.size <= 6

// None is a pass, and a number chooses among the comforts that fit.
type Moves = List<Position?> where it.size <= 8

const kinds: [Kind] = [:comfort, :comfort, :support, :comfort, :essential, :comfort]
const first_names: [Str] = ["Ann", "Bo", "Cy"]

data Model { draws: [Draw; 6], links: Links, capacity: Int = 0, picks: List<Int> = [] }

fn Model.loads_on(self) -> List<Int> {
  var is_on = List.filled_by(6, n => kinds[n] == :essential or @picks.has(n))
  for _ in 0..6 {
    for (from, to) in @links { is_on[to] = is_on[to] or is_on[from] }
  }

  positions(n => is_on[n])
}

fn Model.total(self) -> Int { @loads_on().sum(n => Int(@draws[n])) }

fn Model.after(self, pick: Int) -> Model { Model { ..self, picks: @picks + [pick] } }

fn Model.comforts_off(self, fitting: Bool) -> List<Int> {
  positions(
    n => kinds[n] == :comfort
      and not @loads_on().has(n)
      and (@after(n).total() <= @capacity) == fitting
  )
}

fn positions(is_wanted: fn(Int) -> Bool) -> List<Int> {
  List.filled_by(6, n => Int(n)).filter(is_wanted)
}

fn names(loads: [Int]) -> List<Text> { loads.map(n => Text("Load {n}")) }

// The needs are added afterward, since they may go round in a circle.
fn list_station(tech: TestClient, model: Model) {
  bare = List.filled_by(6, n => Load {
    name: "Load {n}",
    watts: model.draws[n],
    place: "Hut",
    kind: kinds[n],
  })

  ids = bare.map(load => tech.send(Server.loads.add(load)))
  for n, load in bare {
    needs = positions(to => to != n and model.links.any(link => link.0 == n and link.1 == to))
      .map(to => copy ids[to])
    _ = tech.send(Server.loads.update(ids[n], Edit.of(load, Load { ..load, needs })))
  }

  set_capacity(tech, model.capacity)
}

fn expect_board(tab: BrowserTab, model: Model) {
  for (group, fitting) in [("fitting", true), ("too-big", false)] {
    comforts = model.comforts_off(fitting)
    expect tab.texts(css("#{group} h3")) == names(comforts)
    expect tab.texts(css("#{group} strong"))
      == comforts.map(n => Text("{model.after(n).total() - model.total()} W"))
  }

  (essential, total) = (Model { ..model, picks: [] }.total(), model.total())
  figures = [essential, total - essential, model.capacity - total, model.capacity]
  expect tab.texts(css(".meter dd")) == figures.map(watts => Text("{watts} W"))
}

fn pick_on_page(tab: BrowserTab, model: Model, pick: Int) {
  tab.click("Pick Load {pick}")
  warning = tab.texts(css("dialog .warning")).join("")
  expect positions(n => warning.contains("Load {n}"))
    == model.after(pick).comforts_off(false).filter(n => model.comforts_off(true).has(n))
  tab.click("Keep it on")
}

// Nobody can count on another turn, unless it's the very next one.
fn pass_on_page(tab: BrowserTab, ends_it: Bool, goes_next: Bool) {
  tab.click("Pass")
  question = tab.texts(css("dialog")).join("")
  expect question.contains("ends the picking") == ends_it
  expect question.contains("could be your last turn") != (ends_it or goes_next)
  tab.click("Yes, pass")
}

test "any picking ends with the list that the model gives" (
  draws: [Draw; 6],
  links: Links,
  spare: Spare,
  crew_size: CrewSize,
  moves: Moves,
) with scenarios, test_tabs {
  set_time_limit(5m)
  play(() => {
    var model = Model { draws, links }
    model.capacity = model.total() + spare
    (tech, crew) = (signed_in("tech"), first_names[..crew_size].map(name => invited(name)))
    list_station(tech, model)
    tech.send(starting(tech, crew.map(person => person.1)))

    forward = positions(n => n < crew_size)
    two_rounds = forward + forward.reversed()
    var passed = Set<Int>(), turn = 0
    while passed.size < crew_size and not model.comforts_off(true).is_empty() {
      seat = two_rounds[turn % two_rounds.size]
      tab = crew[seat].0.open_tab("/")
      expect_board(tab, model)
      if moves.get(turn) is some(some(choice)) {
        fitting = model.comforts_off(true)
        pick = fitting[choice % fitting.size]
        pick_on_page(tab, model, pick)
        model = model.after(pick)
        passed.clear()
      } else {
        passed.add(seat)
        next_seat = two_rounds[(turn + 1) % two_rounds.size]
        pass_on_page(tab, passed.size == crew_size, next_seat == seat)
      }

      tab.close()
      turn += 1
    }

    list = tech.open_tab("/switch-off")
    expect list.texts(css(".places b")) == names(positions(n => not model.loads_on().has(n)))
    expect list.texts(css(".staying-on b")) == names(model.loads_on())
    expect list.count(css(".alert")) == 0
  })
}
