// Who may do what. Everyone who can sign in has been invited to the crew, so an export that takes a
// `User` is for all of them, and one that takes `Staff` is for technicians.
import server/backend { User }
import server/private_rows { Private }
import server/saved_state { Tx }
import ./roles { Role }
import ./state { Shortlist, State }

// The page asks this, so that it shows only what the server would allow.
pub fn is_technician(user: User) -> Bool { roles.with_rank(user.role) is :technician }

// For the rules, which see a change and not the request that made it.
pub fn is_technicians_change(tx: Tx) -> Bool { tx.role >= Role.technician.rank() }

pub fn shortlist(db: State, user: User) -> Shortlist {
  stored = db.shortlists.get(user.id) else return Shortlist {}
  own(user, stored) else panic("a shortlist is saved under its owner's id")
}

// Returns none if the row is someone else's.
pub fn own<T>(user: User, stored: Private<T>) -> read T? {
  from stored

  claim if result is not none { stored.owner == user.id }

  stored.read(private_rows.read_as(user.id))
}
