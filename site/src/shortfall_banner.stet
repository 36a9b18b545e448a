// What the backup is giving now, and a technician's buttons for saying so. tap_guard.stet has to
// list each mutation that's called here.
import calls
import editing { Draft }
import locale
import widgets/dialog
import widgets/dialog { AlertDialog }
import ../../share/units { power }
import ../../src/shortfall { Notice }
import ./watts_entry { WattsEntry }

pub fn headline(notice: Notice) -> Text { "The backup is giving only {power(notice.watts)}." }

pub view ShortfallBanner(notice: Notice?, capacity: Int, is_technician: Bool) {
  var is_editing = false

  if notice is some(shown) {
    <div class="alert warning shortfall">
      <div>
        <strong>{headline(shown)}</strong>
        <p>"Entered by {shown.entered_by} on {locale.date_time(shown.at)}."</p>
        if is_technician {
          <div class="row screen-only">
            <button on.click={@is_editing = true}>"Change the figure"</button>
            <EndButton notice={shown}/>
          </div>
        }
      </div>
    </div>
  } else if is_technician {
    <div class="screen-only">
      <button on.click={@is_editing = true}>"Enter a shortfall"</button>
    </div>
  }
  if @is_editing {
    <FigureDialog watts={notice?.watts} capacity={capacity} on.close={@is_editing = false}/>
  }
}

view EndButton(notice: Notice) {
  live decision = calls.deciding_on(notice)

  <button
    on.click={
      detail = "No step will be due, and the ticks on the steps' loads will go."
      if await dialog.confirm("Is the backup at full power?", detail: detail, accept: "End it") {
        await Server.shortfall.end(@decision.seen)
      }
    }
  >
    "End the shortfall"
  </button>
}

view FigureDialog(watts: Int?, capacity: Int, on.close) {
  var draft = Draft.of(watts)

  <AlertDialog aria-label="Shortfall" on.close={on.close()}>
    // A form that edits needs a key for its record. There's only one shortfall, so any will do.
    <form
      edits={edit @draft}
      key={1}
      on.submit={
        await Server.shortfall.enter(form)
        on.close()
      }
    >
      <WattsEntry
        heading="What is the backup giving now?"
        advice="Its capacity is {power(capacity)}. Everyone will see this figure."
        label="Power in watts"
        value={edit @draft}
        typed={@draft.value()}
        on.cancel={on.close()}
      />
    </form>
  </AlertDialog>
}
