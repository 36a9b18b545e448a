// The first screen, which shows the newest picking.
import ../../src/board { Board }
import ./comforts { Comforts }
import ./layout { Shell }
import ./meter { Meter }

view BoardScreen() at "/" in Shell {
  live latest = await Server.board.latest()

  if @latest is some(board) {
    <BoardView board={board} key={board.number}/>
  } else {
    <p class="empty">"The picking hasn't started yet."</p>
  }
}

view BoardView(board: Board) {
  <div class="panel dark">
    <h1>"Plan {board.number}"</h1>
    <Meter board={board}/>
  </div>
  <Comforts board={board}/>
}
