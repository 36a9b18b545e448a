// The steps under "If the backup gives less", as the list shows them.
import unicode
import ../share/load { Spot }
import ./account
import ./loads { ListedLoad }
import ./plan { Pick }
import ./shedding { Step }
import ./state { State }
import ./wiring { Loads }

// This leaves out a load's needs, which can be most of a reply.
pub data StepLine { key id: Text, name: Text, spot: Spot, watts: Int }

pub data ShownStep { title: Text, lines: List<StepLine>, watts_left: Int }

// `listed` has today's loads, in the order to show them.
pub fn ShownStep.new(
  db: State,
  picks: [Pick],
  today: Loads,
  listed: [ListedLoad],
  step: Step,
) -> ShownStep {
  ShownStep {
    title: title_of(db, today, picks.get(step.picks_kept)),
    lines: listed.filter(line => step.going_off.has(line.id)).map(line => StepLine {
      id: line.id,
      name: line.load.name,
      spot: line.load.spot(),
      watts: line.load.watts,
    }),
    watts_left: wiring.watts(today, step.left_on),
  }
}

fn title_of(db: State, today: Loads, given_up: Pick?) -> Text {
  pick = given_up else return "Nobody picked these"
  load = today.get(pick.load_id) else panic("a pick that's been removed has no step")
  "{unicode.trim(load.name)}, picked by {account.name_of(db, pick.person_id)}"
}
