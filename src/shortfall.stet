// While the backup gives less than its capacity, a technician says what it's giving.
import calls { Edit, Seen }
import server/backend { Staff, Tx, User }
import ./account
import ./agreement
import ./state { Shortfall, State }

// `watts` is the figure that counts, which is never over the capacity.
pub data Notice { watts: Int, entered_by: Text, at: Moment }

pub fn notice_of(db: State) -> Notice? {
  saved = try db.shortfall
  Notice {
    watts: try db.shortfall_watts(),
    entered_by: account.name_of(db, saved.technician_id),
    at: saved.at,
  }
}

export query current(_user: User, db: State) -> Notice? {
  claim succeeds and result?.watts == db.shortfall_watts()

  notice_of(db)
}

// Starts a shortfall, or changes its figure. A failure doesn't wait for a picking to end, so this
// doesn't either.
export mutation enter(_: Staff, edit db: State, edit tx: Tx, change: Edit<Int?>) -> Int? {
  claim identical(db, State { ..old db, shortfall: db.shortfall })
  claim if succeeds { db.shortfall is not none and db.shortfall_watts() == result }
  claim if succeeds { agreement.newest(old db) is not none }

  if agreement.newest(db) is none { fail calls.invalid("A shortfall needs an agreed list.") }

  (typed, capacity) = (change.over(db.shortfall_watts()), db.known_capacity())
  if typed is some(watts) and 1 <= watts <= capacity {
    db.shortfall = Shortfall { watts, technician_id: tx.user_id, at: tx.now }
    return watts
  }

  fail calls.invalid("Enter a whole number of watts, from 1 to {capacity.with_commas()}.")
}

// The notice has its time, so a late request can't end another shortfall with the same figure.
export mutation end(_: Staff, edit db: State, seen: Seen<Notice>) {
  claim identical(db, State { ..old db, shortfall: db.shortfall })
  claim if succeeds and (old db).shortfall_watts() is some(watts) {
    seen.value.watts == watts and db.shortfall is none
  }

  notice = notice_of(db) else return
  seen.check_unchanged(notice, message: "The shortfall has changed. Check its figure first.")
  db.shortfall = none
}
