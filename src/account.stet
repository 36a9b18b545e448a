// Signing in, and a user's own account.
import calls { Edit }
import server/backend { Password, Session, User }
import ../share/typed
import ./access
import ./state { database, State }

pub type UserName = state.UserName

pub fn name_of(db: State, user_id: Str) -> Text { db.names.get(user_id) else "" }

fn own_name(db: State, user: User) -> UserName {
  db.names.get(user.id) else panic("every account is added with a name")
}

export query my_name(user: User, db: State) -> UserName { own_name(db, user) }

export query is_technician(user: User) -> Bool { access.is_technician(user) }

// Turns are announced by name, so two people can't share one.
pub fn set_name(edit db: State, user_id: Str, name: UserName) {
  if typed.shows_nothing(name) { fail calls.invalid("Enter a name that can be seen.") }
  if db.namesake(user_id, name) is some(other) {
    fail calls.invalid("Someone else is called {other}. Add a surname or an initial.")
  }

  db.names.put(user_id, name)
}

export mutation rename(user: User, edit db: State, name: Edit<UserName>) -> UserName {
  new_name = name.over(own_name(db, user))
  set_name(edit db, user.id, new_name)
  new_name
}

export mutation sign_in(edit session: Session, email: Text, password: Password) by anyone {
  safe to repeat

  backend.sign_in(edit session, email, password, database)
}

export mutation change_password(
  edit session: Session,
  user: User,
  old_password: Password,
  new_password: Password,
) {
  backend.change_password(edit session, user, old_password, new_password, database, (_, _) => {})
}
