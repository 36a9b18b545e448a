// Ticks, moves and waits in generated orders, and compares the list with a model that's written
// from the rules in NOTES.md.
import test_tabs
import server/scenarios { kill, start, wait }
import ../share/load { Breaker, Load, Place }
import ./fixtures/requests { change_load, clear_ticks, load_named, tick_off }
import ./fixtures/small_station { agree_small_plan }
import ./main { play }
import ./ticks

// Two of the loads on the small station's list.
table Target | title: Str   | breakers: [Breaker; 3] {
  melter     | "Melter"     | ["P10", " p10", "P11"]
  pump       | "Water pump" | ["P2", "p2 ", ""]
}

// The first two places are one, and so are each load's first two breakers.
const places: [Place; 3] = ["Plant", "PLANT ", "Shed"]

type Spelling = Int where 0 <= it < 3
type Hours = Int where 1 <= it <= 13

type Step =
  | tick(target: Target, is_bos: Bool)
  | untick(target: Target)
  | clear
  | pass(hours: Hours)
  | edit_load(target: Target, place: Spelling, breaker: Spelling)
  | restart

// `ticker` is none while the load shows as on.
data Model { ticker: Text? = none, age: Int = 0, has_left: (Bool, Bool) = (false, false) }

fn Model.follow(edit self, own: Target, step: Step) {
  match step {
    :tick(target, is_bos) if target == own and @ticker is none => {
      @ticker = if is_bos { "Bo" } else { "Ann" }
      @age = 0
    }
    :untick(target) if target == own => @ticker = none
    :clear => @ticker = none
    :pass(hours) => {
      @age += hours
      if @age >= 12 { @ticker = none }
    }
    :edit_load(target, place, breaker) if target == own => {
      if @has_left != (place == 2, breaker == 2) { @ticker = none }
      @has_left = (place == 2, breaker == 2)
    }
    else => {}
  }
}

test "a load shows as off just if it was ticked in the last 12 hours, and hasn't moved since" (
  steps: [Step; 30],
) with scenarios, test_tabs {
  set_time_limit(5m)
  play(() => {
    (tech, ann, bo, _) = agree_small_plan()
    ids = Target.all.map(target => load_named(ann, target.title).id)
    var models = Target.all.map(_ => Model {})
    for step in steps {
      match step {
        :tick(target, is_bos) => tick_off(if is_bos { bo } else { ann }, target.title)
        :untick(target) => bo.send(Server.ticks.set(ids[Int(target)], 1, false))
        :clear => clear_ticks(ann)
        :pass(hours) => wait(1h * hours, jumps: 1)
        :edit_load(target, place, breaker) => change_load(tech, target.title, load => Load {
          ..load,
          place: places[place],
          breaker: target.breakers[breaker],
          watts: load.watts + 1,
        })
        :restart => {
          kill()
          start([])
        }
      }

      shown = ann.send(Server.ticks.list())
      for i, target in Target.all {
        models[i].follow(target, step)
        expect shown.first_where(tick => tick.load_id == ids[i])?.person == models[i].ticker
      }
    }

    tab = ann.open_tab("/switch-off")
    for i, target in Target.all {
      expect tab.is_checked("{target.title} is off") == (models[i].ticker is not none)
    }
  })
}
