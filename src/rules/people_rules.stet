// How people's names and shortlists may change.
import server/saved_state { Tx }
import ../access
import ../state { State }

pub fn check(before: State, after: State, edit tx: Tx) {
  kept_names = tx.keeps_rule(
    "only a technician can set someone else's name",
    is_only_own_name(before, after, tx.user_id) or access.is_technicians_change(tx),
  )
  proved require kept_names

  kept_apart = tx.keeps_rule("two people can't take the same name", are_names_apart(before, after))
  proved require kept_apart

  kept_shortlists = tx.keeps_rule(
    "only its owner can change a shortlist",
    is_only_own_shortlist(before, after, tx.user_id),
  )
  proved require kept_shortlists
}

fn is_only_own_name(before: State, after: State, user_id: Str) -> Bool {
  after.names.all_changes(before.names, (id, _, _) => id == user_id)
}

fn are_names_apart(before: State, after: State) -> Bool {
  after.names.all_changes(before.names, (id, _, new_name) => {
    name = new_name else return true
    after.namesake(id, name) is none
  })
}

fn is_only_own_shortlist(before: State, after: State, user_id: Str) -> Bool {
  after.shortlists.all_changes(before.shortlists, (id, _, _) => id == user_id)
}
