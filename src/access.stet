// Who may do what. Everyone who can sign in has been invited to the crew, so an export that takes a
// `User` is for all of them, and one that takes `Staff` is for technicians.
import server/backend { User }
import ./roles

// The page asks this, so that it offers only what the server would allow.
pub fn is_technician(user: User) -> Bool { roles.with_rank(user.role) is :technician }
