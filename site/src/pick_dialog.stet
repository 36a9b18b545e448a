// Shows all that a pick would mean, before it's made.
import locale
import widgets/dialog { AlertDialog }
import ../../share/units { power }
import ../../src/board { Board, Bundle, Item }
import ../../src/picking
import ./load_icon { LoadIcon }

pub view PickDialog(board: Board, turn: Int, bundle: Bundle, on.close) {
  live squeezed_out = squeezed_out_by(bundle, board)

  <AlertDialog aria-label="Pick {bundle.comfort.name}?" on.close={on.close()}>
    <form on.submit={await Server.picking.pick(board.number, turn, bundle.comfort.id)}>
      <h2>"Pick {bundle.comfort.name}?"</h2>
      <ul class="list">
        for item in items_in(bundle) {
          <li>
            <LoadIcon symbol={item.symbol}/>
            <div>
              {item.name} if item.id != bundle.comfort.id { <small>"Needed too"</small> }
            </div>
            <span class="number">{power(item.watts)}</span>
          </li>
        }
      </ul>
      <p>
        "That takes "
        <b>{power(bundle.watts)}</b>
        ", and leaves {power(board.spare_watts - bundle.watts)} spare. A pick can't be undone."
      </p>
      if not @squeezed_out.is_empty() {
        <p class="alert warning">
          "There would be no room left for {locale.list(@squeezed_out, :disjunction)}."
        </p>
      }
      <footer>
        <button type="button" on.click={on.close()}>"Cancel"</button>
        <button class="primary">"Keep it on"</button>
      </footer>
    </form>
  </AlertDialog>
}

fn items_in(bundle: Bundle) -> List<Item> { [bundle.comfort] + bundle.brings }

// Names the comforts that fit now, but wouldn't after this pick.
fn squeezed_out_by(picked: Bundle, board: Board) -> List<Text> {
  paid_for = Set.of(items_in(picked).map(item => item.id))
  var names = List<Text>()
  for other in board.fitting {
    price = items_in(other).filter(item => not paid_for.has(item.id)).sum(item => item.watts)
    if price > board.spare_watts - picked.watts { names.push(other.comfort.name) }
  }

  names
}
