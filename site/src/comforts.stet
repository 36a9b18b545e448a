// A card for each comfort, grouped by whether it's staying on, still fits or doesn't.
import icons { Icon }
import locale
import ../../share/bundle { Bundle, Item }
import ../../share/units { power }
import ../../src/board { Board }
import ../../src/lineup { Seat }
import ../../src/shortlist
import ./load_icon { LoadIcon }
import ./pick_dialog { PickDialog }

pub view Comforts(board: Board, starred: List<Text>) {
  <div class="groups">
    // Each turn starts afresh, so a dialog that was opened for one can't take the next.
    if board.lineup?.current is some(seat) {
      <Fitting board={board} seat={seat} starred={starred} key={seat.turn}/>
    }
    if board.turns.any(turn => turn.picked is not none) { <Picked board={board}/> }
    if board.stage is not :picking and not board.fitting.is_empty() {
      <Group id="unpicked" title="Nobody picked">
        for bundle in board.fitting key bundle.comfort.id {
          <Card bundle={bundle} class="off"><small>"Would have fitted"</small></Card>
        }
      </Group>
    }
    if not board.too_big.is_empty() {
      <Group id="too-big" title="Doesn't fit">
        for bundle in board.too_big key bundle.comfort.id {
          <Card bundle={bundle} class="off">
            <small>"{power(bundle.watts - board.spare_watts)} too much"</small>
          </Card>
        }
      </Group>
    }
    if not board.always_on.is_empty() {
      <div class="group">
        <h2>"Always on"</h2><span class="muted">{locale.list(board.always_on)}</span>
      </div>
    }
  </div>
}

view Fitting(board: Board, seat: Seat, starred: List<Text>) {
  var chosen: Bundle? = none
  live starred_first = board.fitting.sorted_by(bundle => not starred.has(bundle.comfort.id))

  <Group id="fitting" title="Still fits" hint="Star your favorites. Nobody else sees them.">
    for bundle in @starred_first key bundle.comfort.id {
      <Card bundle={bundle}>
        <small>"Leaves {power(board.spare_watts - bundle.watts)}"</small>
        <Star comfort={bundle.comfort} is_saved={starred.has(bundle.comfort.id)}/>
        if seat.is_mine {
          <button
            class="primary small"
            aria-label="Pick {bundle.comfort.name}"
            on.click={@chosen = bundle}
          >
            "Pick"
          </button>
        }
      </Card>
    }
  </Group>
  if @chosen is some(bundle) {
    <PickDialog board={board} turn={seat.turn} bundle={bundle} on.close={@chosen = none}/>
  }
}

view Star(comfort: Item, is_saved: Bool) {
  live is_starred = Server.shortlist.set.pending_for(comfort.id)?.is_starred else is_saved

  <button
    class="ghost icon small star"
    aria-label="Star {comfort.name}"
    aria-pressed={@is_starred}
    on.click={Server.shortlist.set(comfort.id, not @is_starred)}
  >
    <Icon name={icons.star}/>
  </button>
}

view Picked(board: Board) {
  <Group
    id="picked"
    title={if board.stage is :called_off | :replaced { "Had been picked" } else { "Staying on" }}
  >
    for turn in board.turns {
      bundle = turn.picked else continue
      <Card bundle={bundle} class="lit"><small>"Picked by {turn.person}"</small></Card>
    }
  </Group>
}

view Group(title: Str, hint: Str = "", children: view(), ...div) {
  <div class="group" ...>
    <div class="heading">
      <h2>{title}</h2>
      if not hint.is_empty() { <span class="muted">{hint}</span> }
    </div>
    <ul>children()</ul>
  </div>
}

view Card(bundle: Bundle, children: view(), ...li) {
  <li ...>
    <div class="top-line">
      <LoadIcon symbol={bundle.comfort.symbol}/>
      <h3>{bundle.comfort.name}</h3>
      <strong>{power(bundle.watts)}</strong>
    </div>
    if not bundle.brings.is_empty() {
      <p>"With {locale.list(bundle.brings.map(item => item.name))}"</p>
    }
    <div class="bottom-line">children()</div>
  </li>
}
