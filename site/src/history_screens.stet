// The list of all plans, and the board as each one left it.
import locale
import ../../src/board
import ../../src/history { Entry }
import ../../src/shortlist
import ./board_screen { BoardView }
import ./layout { Shell }

view HistoryScreen() at "/history" in Shell {
  live entries = await Server.history.list()

  <title>"History"</title>
  <hgroup>
    <h1>"History"</h1>
    <p>"Every picking, with each turn that was taken in it."</p>
  </hgroup>
  if @entries.is_empty() { <p class="empty">"There hasn't been a picking yet."</p> }
  <ul class="list">
    for entry in @entries { <EntryRow entry={entry}/> }
  </ul>
}

view EntryRow(entry: Entry) {
  <li>
    <div>
      <a href="/history/{entry.number}">"Plan {entry.number}"</a>
      <p>
        if entry.picks.is_empty() { "No picks" } else { {locale.list(entry.picks)} }
      </p>
      <small>"Started by {entry.started_by} on {locale.date_time(entry.started_at)}"</small>
    </div>
    match entry.stage {
      :picking => <span class="badge primary">"Being picked"</span>
      :agreed => <span class="badge success">"In force"</span>
      :replaced => <span class="badge">"Replaced"</span>
      :called_off => <span class="badge">"Called off"</span>
    }
  </li>
}

view PlanScreen(number: Int) at "/history/{number}" in Shell {
  live shown = await Server.board.numbered(number)
  live starred = await Server.shortlist.mine()

  <title>"Plan {number}"</title>
  <BoardView board={@shown} starred={@starred}>
    <a class="button" href="/history">"All plans"</a>
  </BoardView>
}
