// Every picking there has been. Those that were called off are listed too, so nobody can quietly
// draw lots again until they like the order.
import server/backend { User }
import ./account
import ./agreement
import ./board { Stage }
import ./state { State }

pub data Entry {
  key number: Int,
  stage: Stage,
  started_by: Text,
  started_at: Moment,
  picks: List<Text>,
}

export query list(_user: User, db: State) -> List<Entry> {
  in_force = agreement.newest(db)?.0
  db.plans.all().reversed().map(row => {
    plan = row.value()
    Entry {
      number: row.key(),
      stage: board.stage_of(plan, row.key() == in_force),
      started_by: account.name_of(db, plan.start.technician_id),
      started_at: plan.start.at,
      picks: plan.picks().map(pick => Text(plan.loads[pick.load_id].name)),
    }
  })
}
