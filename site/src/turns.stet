// The turns that are coming, and those that have been taken.
import avatar { Avatar }
import widgets/relative_time { RelativeTime }
import ../../src/board { Board, TakenTurn }
import ../../src/lineup { Lineup }

pub view ComingTurns(lineup: Lineup) {
  <div class="rounds">
    for round in lineup.rounds {
      <span>"Round {round.number}"</span>
      <ol aria-label="Round {round.number}">
        for seat in round.seats {
          <li
            class.taken={seat.turn < lineup.current.turn}
            class.mine={seat.is_mine}
            aria-current={if seat.turn == lineup.current.turn { "step" }}
          >
            if seat.is_mine { "You" } else { {seat.person} }
          </li>
        }
      </ol>
    }
  </div>
}

pub view TakenTurns(board: Board) {
  <aside class="log">
    <h2>"Turns taken"</h2>
    <ol>
      for turn in board.turns.reversed() { <TurnRow turn={turn}/> }
      <li>
        <Avatar name={board.started_by}/>
        <div>
          <p>
            "{board.started_by} " if board.drew_lots { "had lots drawn" } else { "set the order" }
          </p>
          <small>"Start · " <RelativeTime at={board.started_at} is_past={true}/></small>
        </div>
      </li>
    </ol>
  </aside>
}

view TurnRow(turn: TakenTurn) {
  <li>
    <Avatar name={turn.person}/>
    <div>
      <p>
        "{turn.person} "
        if turn.picked is some(bundle) { "picked " <b>{bundle.comfort.name}</b> } else { "passed" }
      </p>
      <small>"Round {turn.round} · " <RelativeTime at={turn.at} is_past={true}/></small>
    </div>
  </li>
}
