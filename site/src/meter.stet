// A bar as long as the generator's capacity, which fills up as the crew pick.
import ../../share/units { power }
import ../../src/board { Board }
import ./load_icon { LoadIcon }

pub view Meter(board: Board) {
  live picks = board.turns.filter_map(turn => turn.picked)
  live used = board.capacity - board.spare_watts

  <div class="meter">
    <div class="bar" role="img" aria-label="{power(@used)} of {power(board.capacity)} is taken">
      <div class="essentials" style.width="{share(board.essential_watts, board)}%"></div>
      for pick in @picks key pick.comfort.id {
        <div
          class="picked"
          style.width="{share(pick.watts, board)}%"
          title="{pick.comfort.name}, {power(pick.watts)}"
        >
          <LoadIcon symbol={pick.comfort.symbol}/>
        </div>
      }
    </div>
    <dl>
      <div>
        <dt><i class="essentials"></i>"Essentials"</dt><dd>{power(board.essential_watts)}</dd>
      </div>
      <div>
        <dt><i class="picked"></i>"Picked"</dt><dd>{power(@used - board.essential_watts)}</dd>
      </div>
      <div><dt><i></i>"Spare"</dt><dd>{power(board.spare_watts)}</dd></div>
      <div><dt>"Generator"</dt><dd>{power(board.capacity)}</dd></div>
    </dl>
  </div>
}

fn share(watts: Int, board: Board) -> F64 { 100.0 * F64(watts) / F64(board.capacity) }
