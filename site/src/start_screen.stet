// Where a technician chooses who takes part and in what order, and starts the picking.
import avatar { Avatar }
import calls
import router
import extra/sortable { Sortable }
import ../../src/people { Person }
import ../../src/picking
import ../../src/plan { Crew }
import ./generator_card { GeneratorCard }
import ./layout { Shell }

view StartScreen() at "/start" in Shell {
  live proposal = await Server.picking.proposal()
  live everyone = await Server.people.list()
  live decision = calls.deciding_on(@proposal)
  var left_out = Set<Text>()
  var dragged_order: List<Text> = []
  var draws_lots = true
  live taking_part = @everyone
    .filter(
      person => not person.is_invited and not person.is_disabled and not @left_out.has(person.id)
    )
    .sorted_by(person => @dragged_order.find(person.id) else @dragged_order.size)

  fn reorder(move: sortable.Move<Text>) {
    @dragged_order = @taking_part.map(person => person.id)
    move.apply(edit @dragged_order, id => id)
  }

  fn start() {
    crew = Crew.of(@taking_part.map(person => person.id))
      else fail calls.invalid("Choose at least one person to take part.")
    await Server.picking.start(@decision.seen, crew, @draws_lots)
    router.push("/")
  }

  <title>"Start a picking"</title>
  <hgroup>
    <h1>"Start a picking"</h1>
    <p>"The loads and the capacity are locked until it ends, so check them first."</p>
  </hgroup>
  <GeneratorCard budget={@proposal.budget} may_edit={false}/>
  <div class="columns top">
    <Attendance everyone={@everyone} left_out={edit @left_out}/>
    <div class="card stack">
      <h2>"In what order?"</h2>
      <p class="muted">"The order reverses every round, so the last to pick goes again at once."</p>
      <label><input type="checkbox" role="switch" checked={edit @draws_lots}/>"Draw lots"</label>
      if not @draws_lots {
        <Sortable
          items={@taking_part}
          id={person => person.id}
          name={person => person.name}
          label="Order of the first round"
          on.move={reorder(value)}
        >
          view row(person) {
            <span class="row"><Avatar name={person.name}/>{person.name}</span>
          }
        </Sortable>
      }
      <button class="primary" on.click={await start()}>
        "Start with {@taking_part.size.with_noun("person", "people")}"
      </button>
    </div>
  </div>
}

view Attendance(everyone: List<Person>, edit left_out: Set<Text>) {
  <div class="card stack">
    <h2>"Who's taking part?"</h2>
    <p class="muted">"Nobody's turn can be skipped, so leave out anyone who's away."</p>
    for person in everyone if not person.is_disabled {
      <label>
        <input
          type="checkbox"
          disabled={person.is_invited}
          checked={not person.is_invited and not @left_out.has(person.id)}
          on.change={
            if checked { @left_out.swap_remove(person.id) } else { @left_out.add(person.id) }
          }
        />
        if person.is_invited {
          "{person.name}, who hasn't accepted the invitation yet"
        } else {
          {person.name}
        }
      </label>
    }
  </div>
}
