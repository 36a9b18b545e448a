// The station's electrical loads, as they are today.
import server/backend { User }
import ../share/load { Load }
import ./state { State }

pub data ListedLoad { key id: Text, load: Load }

export query list(_user: User, db: State) -> List<ListedLoad> {
  db.loads.all().map(row => ListedLoad { id: row.key(), load: row.value() })
}
