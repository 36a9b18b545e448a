// The agreed list, to follow when the generator fails, or to print and pin up.
import icons { Icon }
import locale
import ../../share/supply
import ../../share/units { power }
import ../../src/account
import ../../src/loads { ListedLoad }
import ../../src/switch_off { SwitchOffList }
import ../../src/ticks
import ./attendance_lines { AttendanceLines }
import ./checklist { Checklist, watts_of }
import ./layout { Shell }
import ./load_icon { LoadIcon }
import ./shortfall_banner { ShortfallBanner }
import ./steps { Steps }
import ./tap_guard { TapGuard }

view SwitchOffScreen() at "/switch-off" in Shell {
  live in_force = await Server.switch_off.in_force()
  live all_ticks = await Server.ticks.list()
  live server_time = await Server.ticks.server_time()
  live is_technician = await Server.account.is_technician()

  <title>"Switch-off list"</title>
  if @in_force is some(list) {
    // If anything in here calls a new mutation, add it to the list in tap_guard.stet.
    <TapGuard list={list} ticks={@all_ticks} is_technician={@is_technician}>
      <header>
        <hgroup>
          <h1>"If the generator fails, switch these off"</h1>
          <p>"Plan {list.plan_number}, agreed on {locale.moment_date(list.agreed_at)}"</p>
          <p class="edition">"Edition {list.edition}"</p>
        </hgroup>
        <button class="screen-only" on.click={Window.print()}>
          <Icon name={icons.printer}/>"Print"
        </button>
      </header>
      <p class="screen-only">
        <strong>"Print the list again unless your copy is edition {list.edition}."</strong>
      </p>
      <AttendanceLines attendance={list.attendance}/>
      <ShortfallBanner
        notice={list.shortfall}
        capacity={list.capacity}
        is_technician={@is_technician}
      />
      <Warnings list={list}/>
      <Totals list={list}/>
      <Checklist list={list} sent_ticks={@all_ticks} server_time={@server_time}/>
      if not list.steps.is_empty() { <Steps list={list}/> }
      <StayingOn lines={list.staying_on}/>
    </TapGuard>
  } else {
    <h1>"Switch-off list"</h1>
    <p class="empty">
      "No list has been agreed yet. It will be here when the crew finish picking."
    </p>
  }
}

view Warnings(list: SwitchOffList) {
  if not list.dangers.is_empty() {
    <Warning class="alert danger" title={danger_title(list)} lines={list.dangers}/>
  }
  if not list.changes.is_empty() {
    <Warning
      class="alert warning"
      title="The station has changed since this was agreed."
      lines={list.changes}
    />
  }
}

fn danger_title(list: SwitchOffList) -> Text {
  if list.essentials_excess > 0 {
    excess = power(list.essentials_excess)
    "The essentials alone are {excess} over what the backup gives. Tell the technician."
  } else {
    "This list is no longer safe. Tell the technician, and pick again."
  }
}

view Warning(title: Str, lines: List<Text>, ...div) {
  <div ...>
    <div>
      <strong>{title}</strong>
      for i, line in lines key i { <p>{line}</p> }
    </div>
  </div>
}

view Totals(list: SwitchOffList) {
  live supplied = supply.watts(list.capacity, list.shortfall?.watts)

  <dl class="stats">
    <div><dt>"To switch off"</dt><dd>{power(watts_of(list.going_off))}</dd></div>
    <div><dt>"Stays on"</dt><dd>{power(watts_of(list.staying_on))}</dd></div>
    <div><dt>"Backup generator"</dt><dd>{power(@supplied)}</dd></div>
  </dl>
}

view StayingOn(lines: List<ListedLoad>) {
  <section class="headed-sheets">
    <h2>"Leave these on"</h2>
    <p class="muted">
      "A yellow symbol marks a comfort. The rest are essentials and support loads."
    </p>
    <ul class="staying-on">
      for line in lines {
        <li class="load-name" class.comfort={line.load.kind is :comfort}>
          <LoadIcon symbol={line.load.symbol}/>
          <span class="load-words">
            <b>{line.load.name}</b><small class="muted">{line.load.spot().in_words()}</small>
          </span>
        </li>
      }
    </ul>
  </section>
}
