// Today's loads, in the order that the crew would walk round to them.
import extra/text_order { sort_key }
import ../share/typed
import ./loads { ListedLoad }
import ./wiring { Loads }

// Sorts by place, and then by breaker.
pub fn sorted(today: Loads) -> List<ListedLoad> {
  claim lists_each_once(today, result)

  var listed = today.map((id, load) => ListedLoad { id, load })
  listed.sort_by(
    line => (sort_key(typed.key(line.load.place)), sort_key(typed.key(line.load.breaker)))
  )
  listed
}

pub spec fn lists_each_once(today: Loads, lines: [ListedLoad]) -> Bool {
  are_from(today, lines) and every id, _ in today { lists(lines, id) }
}

// Each of today's loads has one line, and goes off just if it isn't left on.
pub spec fn are_shared_out(
  left_on: Set<Text>,
  today: Loads,
  going_off: [ListedLoad],
  staying_on: [ListedLoad],
) -> Bool {
  are_from(today, going_off) and are_from(today, staying_on) and every id, _ in today {
    lists(going_off, id) != left_on.has(id) and lists(staying_on, id) == left_on.has(id)
  }
}

spec fn are_from(today: Loads, lines: [ListedLoad]) -> Bool {
  lines.all_distinct(line => line.id) and every line in lines { today.get(line.id) == line.load }
}

spec fn lists(lines: [ListedLoad], id: Text) -> Bool {
  any line in lines { line.id == id }
}
