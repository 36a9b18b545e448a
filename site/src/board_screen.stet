// The first screen, which shows the newest picking.
import widgets/dialog
import ../../src/account
import ../../src/board { Board }
import ../../src/picking
import ../../src/shortfall
import ../../src/switch_off
import ./attendance_lines { AttendanceLines }
import ./comforts { Comforts }
import ./getting_ready { GettingReady }
import ./layout { Shell }
import ./meter { Meter }
import ./shortfall_banner
import ./turn_banner { TurnBanner }
import ./turns { ComingTurns, TakenTurns }
import ../../src/shortlist

view BoardScreen() at "/" in Shell {
  live latest = await Server.board.latest()
  live starred = await Server.shortlist.mine()
  live is_technician = await Server.account.is_technician()
  live is_list_unsafe = await Server.switch_off.is_unsafe()
  live notice = await Server.shortfall.current()

  if @notice is some(notice) {
    <div class="alert warning">
      <span>
        <strong>{shortfall_banner.headline(notice)}</strong>
        " " <a href="/switch-off">"See the list"</a>
      </span>
    </div>
  }
  if @is_list_unsafe {
    <div class="alert danger">
      <span>
        <strong>"The switch-off list is no longer safe."</strong>
        " " <a href="/switch-off">"See why"</a>
      </span>
    </div>
  }
  if @latest is some(board) {
    <BoardView board={board} starred={@starred} key={board.number}>
      if @is_technician { <TechnicianButton board={board}/> }
      if board.stage is :agreed {
        <a class="button primary" href="/switch-off">"See what to switch off"</a>
      }
    </BoardView>
  } else {
    <GettingReady is_technician={@is_technician}/>
  }
}

view TechnicianButton(board: Board) {
  if board.stage is :picking {
    <button class="ghost" on.click={await call_off(board.number)}>"Call off"</button>
  } else {
    <a class="button" href="/start">"Start a new picking"</a>
  }
}

fn call_off(plan_number: Int) {
  detail = "None of its picks will count. Any list that was agreed earlier stays in force."
  if await dialog.confirm(
    "Call off the picking?",
    detail: detail,
    accept: "Call it off",
    is_destructive: true,
  ) {
    await Server.picking.call_off(plan_number)
  }
}

// `children` are any more buttons for its heading.
pub view BoardView(board: Board, starred: List<Text>, children: view()) {
  <div class="panel dark">
    <div class="banner">
      if board.lineup is some(lineup) {
        <TurnBanner plan_number={board.number} lineup={lineup}/>
      } else {
        <Outcome board={board}/>
      }
      children()
    </div>
    <AttendanceLines attendance={board.attendance}/>
    if board.lineup is some(lineup) { <ComingTurns lineup={lineup}/> }
    <Meter board={board}/>
  </div>
  <div class="with-aside">
    <Comforts board={board} starred={starred}/>
    <TakenTurns board={board}/>
  </div>
}

view Outcome(board: Board) {
  <hgroup>
    if board.stage is :called_off {
      <h1>"Plan {board.number} was called off"</h1>
      <p>"Its picks don't count."</p>
    } else if board.stage is :replaced {
      <h1>"Plan {board.number} has been replaced"</h1>
      <p>"Its picks no longer count."</p>
    } else {
      <h1>"Plan {board.number} is agreed"</h1>
      <p>
        if board.fitting.is_empty() {
          "Nothing else would fit."
        } else {
          "Everyone passed on what was left."
        }
      </p>
    }
  </hgroup>
}
