// How the offers to give up a pick first may change.
import server/saved_state { Tx }
import ../state { State }
import ../step_offers

pub fn check(before: State, after: State, edit tx: Tx) {
  kept_offers = tx.keeps_rule(
    "only whoever made a pick can offer it or take it back",
    are_own(before, after, tx.user_id),
  )
  proved require kept_offers

  kept_lapses = tx.keeps_rule(
    "an offer ends with its shortfall, or when another list is agreed",
    after.offered.is_empty() or not step_offers.do_offers_end(before, after),
  )
  proved require kept_lapses
}

// Whether every offer that a change makes or takes back is in this user's name.
fn are_own(before: State, after: State, user_id: Str) -> Bool {
  after.offered.all(pick => pick.person_id == user_id or before.offered.has(pick))
    and (before.offered.all(pick => pick.person_id == user_id or after.offered.has(pick))
      or step_offers.do_offers_end(before, after))
}
