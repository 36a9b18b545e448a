// Who had a say in a plan and who didn't, by today's names.
import extra/text_order { sort_key }
import ../share/typed
import ./account
import ./plan { Plan }
import ./state { State }

// `taking_part` is in the first round's order, and `left_out` is alphabetical.
pub data Attendance { taking_part: List<Text>, left_out: List<Text> }

pub fn Attendance.new(db: State, plan: Plan) -> Attendance {
  claim result.is_of(db, plan)

  left_out = plan.start.left_out.map(id => account.name_of(db, id))
  Attendance {
    taking_part: plan.crew.map(id => account.name_of(db, id)),
    left_out: left_out.sorted_by(name => sort_key(typed.key(name))),
  }
}

pub spec fn Attendance.is_of(self, db: State, plan: Plan) -> Bool {
  @taking_part == plan.crew.map(id => account.name_of(db, id))
    and is_permutation(@left_out, plan.start.left_out.map(id => account.name_of(db, id)))
}
