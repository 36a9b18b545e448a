// The steps under "If the backup gives less", as the list shows them.
import unicode
import server/backend { User }
import ../share/load { Spot }
import ./account
import ./loads { ListedLoad }
import ./plan { Pick }
import ./shedding { Step }
import ./state { State }
import ./walking_order
import ./wiring { Loads }

// This leaves out a load's needs, which can be most of a reply.
pub data StepLine { key id: Text, name: Text, spot: Spot, watts: Int }

pub data ShownPick { load_id: Text, is_mine: Bool, is_offered: Bool }

fn ShownPick.new(db: State, user: User, pick: Pick) -> ShownPick {
  ShownPick {
    load_id: pick.load_id,
    is_mine: pick.person_id == user.id,
    is_offered: db.offered.has(pick),
  }
}

// `pick` is none for the loads that nobody picked.
pub data ShownStep { title: Text, pick: ShownPick?, lines: List<StepLine>, watts_left: Int }

// `listed` has today's loads, in the order to show them.
pub fn ShownStep.new(
  db: State,
  user: User,
  picks: [Pick],
  today: Loads,
  listed: [ListedLoad],
  step: Step,
) -> ShownStep {
  claim if walking_order.lists_each_once(today, listed) { result.shows(today, step) }

  given_up = picks.get(step.picks_kept)
  ShownStep {
    title: title_of(db, today, given_up),
    pick: given_up.map(pick => ShownPick(db, user, pick)),
    lines: listed.filter(line => step.going_off.has(line.id)).map(line => StepLine {
      id: line.id,
      name: line.load.name,
      spot: line.load.spot(),
      watts: line.load.watts,
    }),
    watts_left: wiring.watts(today, step.left_on),
  }
}

// Whether it has one line for each of the step's loads, as that is today, and the right total.
pub spec fn ShownStep.shows(self, today: Loads, step: Step) -> Bool {
  @watts_left == wiring.watts(today, step.left_on)
    and @lines.all_distinct(line => line.id)
    and every id, _ in today {
      step.going_off.has(id) == any line in @lines { line.id == id }
    }
    and every line in @lines {
      today.get(line.id) is some(load)
        and line.name == load.name
        and line.spot == load.spot()
        and line.watts == load.watts
    }
}

// An offered pick that has no step, since it's essential or another load needs it.
pub data HeldOffer { title: Text, pick: ShownPick }

pub fn held_offers(db: State, user: User, today: Loads, steps: [ShownStep]) -> List<HeldOffer> {
  db.offered
    .filter(pick => today.has(pick.load_id))
    .filter(pick => not steps.any(step => step.pick?.load_id == pick.load_id))
    .map(pick => HeldOffer { title: title_of(db, today, pick), pick: ShownPick(db, user, pick) })
}

fn title_of(db: State, today: Loads, given_up: Pick?) -> Text {
  pick = given_up else return "Nobody picked these"
  load = today.get(pick.load_id) else panic("a pick that's been removed has no step")
  "{unicode.trim(load.name)}, picked by {account.name_of(db, pick.person_id)}"
}
