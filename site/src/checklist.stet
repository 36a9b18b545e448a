// The loads to switch off, by place, with a box to tick for each. tap_guard.stet has to list each
// mutation that's called here.
import calls { Seen }
import widgets/dialog
import widgets/relative_time { RelativeTime }
import ../../share/tick_life
import ../../share/typed
import ../../share/units { power }
import ../../src/loads { ListedLoad }
import ../../src/switch_off { SwitchOffList }
import ../../src/ticks { ShownTick }

pub fn watts_of(lines: [ListedLoad]) -> Int { lines.sum(line => Int(line.load.watts)) }

data Place { key name: Text, lines: List<ListedLoad> = [] }

// A place that's been typed in several ways is named as its first load has it.
fn by_place(lines: [ListedLoad]) -> List<Place> {
  var places = Map<Text, Place>()
  for line in lines {
    name = line.load.place
    places.get_or_insert(typed.key(name), Place { name }).lines.push(line)
  }

  places.values()
}

pub view Checklist(list: SwitchOffList, sent_ticks: List<ShownTick>, server_time: Moment) {
  var silence = 0s
  live places = by_place(list.going_off)
  live ticks = sent_ticks.filter(tick => tick_life.counts(tick.at, server_time + @silence))

  // Ticks run out even while the server is down. This device's clock may be set wrong, so it only
  // measures how long it's been since the server told the time.
  task measure_silence {
    restart on server_time

    heard_at = Clock.now()
    loop {
      @silence = Clock.now() - heard_at
      await sleep(20s)
    }
  }

  if @places.is_empty() {
    <p class="empty">"Nothing has to be switched off."</p>
  } else {
    <Progress list={list} ticks={@ticks}/>
  }
  <div class="places">
    for place in @places {
      <div class="card">
        <h2>{place.name}</h2>
        for line in place.lines {
          <Breaker
            plan_number={list.plan_number}
            line={line}
            tick={@ticks.first_where(tick => tick.load_id == line.id)}
          />
        }
      </div>
    }
  </div>
}

view Progress(list: SwitchOffList, ticks: List<ShownTick>) {
  live to_do = list.going_off.filter(line => not ticks.any(tick => tick.load_id == line.id))
  live done = list.going_off.size - @to_do.size

  <div class="progress screen-only">
    <p role="status">
      if @to_do.is_empty() {
        "Everything on the list is off."
      } else {
        "{@done} of {list.going_off.size} ticked off, with {power(watts_of(@to_do))} to go."
      }
    </p>
    if not ticks.is_empty() {
      // allow(unchecked-edit): Other people's ticks are meant to keep coming as they watch.
      <button class="link" on.click={await clear(list.plan_number, Seen.of(ticks))}>
        "Clear ticks"
      </button>
    }
    <progress aria-label="Loads ticked off" value={@done} max={list.going_off.size}></progress>
  </div>
}

fn clear(plan_number: Int, seen: Seen<List<ShownTick>>) {
  detail = "This clears the ticks for everyone, ready for next time."
  if await dialog.confirm("Is everything back on?", detail: detail, accept: "Clear them") {
    await Server.ticks.clear(plan_number, seen)
  }
}

view Breaker(plan_number: Int, line: ListedLoad, tick: ShownTick?) {
  live is_off = Server.ticks.set.pending_for(line.id)?.is_off else (tick is not none)

  // tap_guard.stet finds each row by `data-load`, and reads the box that's inside it.
  <label class="breaker" data-load={line.id}>
    <input
      type="checkbox"
      class="screen-only"
      aria-label="{line.load.name} is off"
      checked={@is_off}
      on.change={Server.ticks.set(line.id, plan_number, checked, line.load.spot())}
    />
    if not line.load.breaker.is_blank() { <kbd>{line.load.breaker}</kbd> }
    <span class="name">
      <b>{line.load.name}</b>
      if tick is some(ticked) {
        <small class="screen-only">
          "{ticked.person}, " <RelativeTime at={ticked.at} is_past={true}/>
        </small>
      }
    </span>
    <span class="number muted">{power(line.load.watts)}</span>
  </label>
}
