// The comforts that someone has starred for their coming turns. They're private, since a rival who
// knew them could leave a shared favorite for that person to spend a turn on.
part proofs/privacy

import calls
import server/backend { User }
import server/private_rows { Private }
import ./access
import ./state { Shortlist, State }

export query mine(user: User, db: State) -> List<Text> { access.shortlist(db, user).load_ids }

export mutation set(user: User, edit db: State, load_id: Text, is_starred: Bool) {
  var load_ids =
    access.shortlist(db, user).load_ids.filter(id => id != load_id and db.loads.has(id))
  if is_starred {
    if db.loads.get(load_id)?.kind != :comfort {
      fail calls.invalid("Only a comfort can go on your shortlist.")
    }

    load_ids.push(load_id)
  }

  db.shortlists.put(user.id, Private(user.id, Shortlist { load_ids }))
}
