// The station's electrical loads, as they are today. Only a technician can change them.
import calls { Edit, Seen }
import server/backend { Staff, Tx, User }
import ../share/load { Load }
import ../share/typed
import ./state { State }
import ./wiring { max_loads }

// Any of the station's loads, with its id.
pub data ListedLoad { key id: Text, load: Load }

export query list(_user: User, db: State) -> List<ListedLoad> {
  db.loads.all().map(row => ListedLoad { id: row.key(), load: row.value() })
}

// allow(mass-assignment): A technician sets every field of a load.
export mutation add(_: Staff, edit db: State, edit tx: Tx, load: Load) -> Text {
  db.check_not_picking()
  if db.loads.size() >= max_loads {
    fail calls.invalid("A station can have up to {max_loads} loads. List small ones together.")
  }

  id = tx.new_id()
  save(edit db, id, load)
  id
}

// allow(mass-assignment): A technician sets every field of a load.
export mutation update(_: Staff, edit db: State, id: Text, change: Edit<Load>) -> Load {
  db.check_not_picking()
  saved = db.loads.get(id) else fail calls.not_found("That load has been removed.")
  edited = change.over(saved)
  save(edit db, id, edited)
  edited
}

// allow(mass-assignment): What was seen is only compared.
export mutation remove(_: Staff, edit db: State, seen: Seen<ListedLoad>) {
  db.check_not_picking()
  id = seen.value.id
  saved = db.loads.get(id) else return
  seen.check_unchanged(ListedLoad { id, load: saved })
  if db.loads.all().values().first_where(other => other.needs.has(id)) is some(dependent) {
    fail calls.invalid("{dependent.name} needs {saved.name}, so change that first.")
  }

  db.loads.remove(id)
}

fn save(edit db: State, id: Str, load: Load) {
  if typed.shows_nothing(load.name) or typed.shows_nothing(load.place) {
    fail calls.invalid("Enter a name and a place that can be seen.")
  }

  check_needs(db, id, load.needs)
  for row in db.loads.all() {
    if row.key() != id { check_apart(load, row.value()) }
  }

  if db.loads.get(id) is some(saved) and not load.is_at(saved.spot()) { end_ticks(edit db, id) }
  db.loads.put(id, load)
}

// A tick was for the old breaker, and doesn't come back if the load does.
fn end_ticks(edit db: State, load_id: Str) {
  claim every number in db.plans.all().keys() { db.ticks.row((number, load_id)) is none }
  claim every key: (Int, Text) {
    db.ticks.row(key) is none or identical(db.ticks.row(key), (old db).ticks.row(key))
  }

  for number in db.plans.all().keys() { db.ticks.remove((number, load_id)) }
}

fn check_needs(db: State, id: Str, needs: [Text]) {
  if needs.has(id) { fail calls.invalid("A load can't need itself.") }
  if Set.of(needs).size < needs.size { fail calls.invalid("List each load that it needs once.") }
  if not needs.all(need => db.loads.has(need)) {
    fail calls.invalid("One of the loads that it needs has been removed.")
  }
}

// If two loads shared a breaker, switching one off would cut the other, which may have to stay on.
fn check_apart(load: Load, other: Load) {
  if typed.is_same(load.name, other.name) {
    fail calls.invalid("There's already a load called {other.name}.")
  }

  if load.shares_breaker_with(other) {
    fail calls.invalid("That breaker also switches {other.name}, so list them as one load.")
  }
}
