// How the list's edition may change. This rule is proved, and isn't tested as the server runs.
import ../state { State }

// So two copies with the same edition were printed from the same data.
pub spec fn rises_just_when_the_list_changes(before: State, after: State) -> Bool {
  if are_alike(before, after) {
    after.edition == before.edition
  } else {
    after.edition > before.edition
  }
}

// Whether the two have the same loads, capacity, shortfall, offers and agreed plans.
spec fn are_alike(before: State, after: State) -> Bool {
  after.capacity == before.capacity
    and after.shortfall == before.shortfall
    and after.offered == before.offered
    and every id: Text { after.loads.row(id) == before.loads.row(id) }
    and every number: Int {
      if before.plans.row(number)?.status is some(:agreed(_))
          or after.plans.row(number)?.status is some(:agreed(_)) {
        after.plans.row(number) == before.plans.row(number)
      }
    }
}
