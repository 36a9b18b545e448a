// What the server saves, and the rules that it follows. Rows are held in memory, and each change is
// synced to a log on disk before the reply is sent.
import server/members
import server/saved_state
import server/store
import ../share/load { Load, Watts }
import ./roles { Role }
import ./wiring { Loads }

// A form shows the message that follows each `where`.
pub type UserName = Text
  where not it.is_blank() and it.char_count() <= 100, "Enter a name of up to 100 characters."

pub type State {
  // By user id. Show these to others, and not email addresses.
  pub names: store.Table<Text, UserName> = store.Table(),
  pub loads: store.Table<Text, Load> = store.Table(),  // by id
  pub capacity: Watts? = none,                         // what the backup generator can carry
}

pub State is store.Tables

pub fn State.current_loads(self) -> Loads { @loads.all().to_map() }

pub const database = saved_state.Database<State>.new()

// Users sign in with an email address that they've shown is theirs. Their session is in a cookie.
pub const store_options: saved_state.Options = saved_state.Options {
  members: members.Options {
    token_transport: :cookie,
    names: :confirmed_emails,
    // This lets one technician remove another who has left.
    top_role: Role.technician.rank(),
  },
}

pub State is saved_state.Stored {
  keeps_members = true
  keeps_jobs = true
  staff_role = Role.technician.rank()  // The lowest rank for an export that takes `Staff`.

  // This runs after every change, whichever mutation, job or sign-up made it. If a rule is broken,
  // nothing is saved.
  fn rules(before: State, after: State, edit tx: saved_state.Tx) {
    State { names, loads, capacity } = after

    only_own_name = names.all_changes(before.names, (member_id, _, _) => member_id == tx.user_id)
    tx.guard_rule(
      "only a technician can set someone else's name",
      only_own_name or tx.role >= Role.technician.rank(),
    )

    same_station =
      capacity == before.capacity and loads.all_changes(before.loads, (_, _, _) => false)
    tx.guard_rule(
      "only a technician can change the loads or the capacity",
      same_station or tx.role >= Role.technician.rank(),
    )
  }
}
