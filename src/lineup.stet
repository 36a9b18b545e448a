// Whose turn it is and who comes next, as one person sees it.
import server/backend { User }
import ./account
import ./plan { Plan }
import ./state { State }
import ./turn_order

pub data Seat { key turn: Int, person: Text, is_mine: Bool }

// People count rounds from 1.
pub data Round { key number: Int, seats: List<Seat> }

// `rounds` has this round and the next.
pub data Lineup { current: Seat, rounds: List<Round>, pass_would_end_it: Bool }

pub fn Lineup.new(db: State, user: User, plan: Plan) -> Lineup {
  // The page gives a turn to just the person who may take it, and with the right number.
  claim if plan.status is :picking { result.current.is_mine == plan.is_turn_of(user.id) }
  claim result.current.turn == plan.turns.size

  turn = plan.turns.size
  round = turn_order.round_of(plan.crew.size, turn)
  Lineup {
    current: Seat(db, user, plan, turn),
    rounds: [Round(db, user, plan, round), Round(db, user, plan, round + 1)],
    pass_would_end_it: plan.would_a_pass_end_it(),
  }
}

fn Round.new(db: State, user: User, plan: Plan, round: Size) -> Round {
  first_turn = round * plan.crew.size
  seats = List.filled_by(plan.crew.size, step => Seat(db, user, plan, first_turn + step))
  Round { number: round + 1, seats }
}

fn Seat.new(db: State, user: User, plan: Plan, turn: Size) -> Seat {
  person_id = plan.person_at(turn)
  Seat { turn, person: account.name_of(db, person_id), is_mine: person_id == user.id }
}
