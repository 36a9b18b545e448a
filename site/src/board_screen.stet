// The first screen, which shows the newest picking.
import ../../src/board { Board }
import ./comforts { Comforts }
import ./layout { Shell }
import ./meter { Meter }
import ./turn_banner { TurnBanner }
import ./turns { ComingTurns, TakenTurns }

view BoardScreen() at "/" in Shell {
  live latest = await Server.board.latest()

  if @latest is some(board) {
    <BoardView board={board} key={board.number}/>
  } else {
    <p class="empty">"The picking hasn't started yet."</p>
  }
}

view BoardView(board: Board) {
  <div class="panel dark">
    if board.lineup is some(lineup) {
      <TurnBanner plan_number={board.number} lineup={lineup}/>
      <ComingTurns lineup={lineup}/>
    } else {
      <Outcome board={board}/>
    }
    <Meter board={board}/>
  </div>
  <div class="with-aside">
    <Comforts board={board}/>
    <TakenTurns board={board}/>
  </div>
}

view Outcome(board: Board) {
  <div class="banner">
    <hgroup>
      if board.stage is :called_off {
        <h1>"Plan {board.number} was called off"</h1>
        <p>"Its picks don't count."</p>
      } else {
        <h1>"Plan {board.number} is agreed"</h1>
        <p>
          if board.fitting.is_empty() {
            "Nothing else would fit."
          } else {
            "Everyone passed on what was left."
          }
        </p>
      }
    </hgroup>
  </div>
}
