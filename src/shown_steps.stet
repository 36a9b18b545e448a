// The steps under "If the backup gives less", as the list shows them.
import unicode
import ../share/load { Spot }
import ./account
import ./loads { ListedLoad }
import ./plan { Pick }
import ./shedding { Step }
import ./state { State }
import ./switch_off
import ./wiring { Loads }

// This leaves out a load's needs, which can be most of a reply.
pub data StepLine { key id: Text, name: Text, spot: Spot, watts: Int }

pub data ShownStep { title: Text, lines: List<StepLine>, watts_left: Int }

// `listed` has today's loads, in the order to show them.
pub fn ShownStep.new(
  db: State,
  picks: [Pick],
  today: Loads,
  listed: [ListedLoad],
  step: Step,
) -> ShownStep {
  claim if switch_off.lists_each_once(today, listed) { result.shows(today, step) }

  ShownStep {
    title: title_of(db, today, picks.get(step.picks_kept)),
    lines: listed.filter(line => step.going_off.has(line.id)).map(line => StepLine {
      id: line.id,
      name: line.load.name,
      spot: line.load.spot(),
      watts: line.load.watts,
    }),
    watts_left: wiring.watts(today, step.left_on),
  }
}

// Whether it has one line for each of the step's loads, as that is today, and the right total.
pub spec fn ShownStep.shows(self, today: Loads, step: Step) -> Bool {
  @watts_left == wiring.watts(today, step.left_on)
    and @lines.all_distinct(line => line.id)
    and every id, _ in today {
      step.going_off.has(id) == any line in @lines { line.id == id }
    }
    and every line in @lines {
      today.get(line.id) is some(load)
        and line.name == load.name
        and line.spot == load.spot()
        and line.watts == load.watts
    }
}

fn title_of(db: State, today: Loads, given_up: Pick?) -> Text {
  pick = given_up else return "Nobody picked these"
  load = today.get(pick.load_id) else panic("a pick that's been removed has no step")
  "{unicode.trim(load.name)}, picked by {account.name_of(db, pick.person_id)}"
}
