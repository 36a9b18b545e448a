// Shows all that a pick would mean, before it's made.
import locale
import widgets/dialog { AlertDialog }
import ../../share/bundle { Bundle }
import ../../share/units { power }
import ../../src/board { Board }
import ../../src/picking
import ./load_icon { LoadIcon }

pub view PickDialog(board: Board, turn: Int, bundle: Bundle, on.close) {
  live squeezed_out = board.fitting
    .filter(other => not other.fits_after(bundle, board.spare_watts))
    .map(other => other.comfort.name)

  <AlertDialog aria-label="Pick {bundle.comfort.name}?" on.close={on.close()}>
    <form on.submit={await Server.picking.pick(board.number, turn, bundle.comfort.id)}>
      <h2>"Pick {bundle.comfort.name}?"</h2>
      <ul class="list">
        for item in bundle.items() {
          <li>
            <LoadIcon symbol={item.symbol}/>
            <div>
              {item.name} if item.id != bundle.comfort.id { <small>"Needed too"</small> }
            </div>
            <span class="number">{power(item.watts)}</span>
          </li>
        }
      </ul>
      <p>
        "That takes "
        <b>{power(bundle.watts)}</b>
        ", and leaves {power(board.spare_watts - bundle.watts)} spare. A pick can't be undone."
      </p>
      if not @squeezed_out.is_empty() {
        <p class="alert warning">
          "There would be no room left for {locale.list(@squeezed_out, :disjunction)}."
        </p>
      }
      <footer>
        <button type="button" on.click={on.close()}>"Cancel"</button>
        <button class="primary">"Keep it on"</button>
      </footer>
    </form>
  </AlertDialog>
}
