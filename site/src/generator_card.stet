// The backup generator's capacity, beside what the station draws.
import editing { Draft }
import widgets/dialog { AlertDialog }
import ../../share/load { Watts }
import ../../share/units { power }
import ../../src/generator { Budget }
import ./watts_entry { WattsEntry }

pub view GeneratorCard(budget: Budget, may_edit: Bool) {
  var is_editing = false
  live spare = budget.capacity.map(capacity => capacity - budget.essential_watts)

  <dl class="stats">
    <div>
      <dt>"Whole station"</dt>
      <dd>{power(budget.total_watts)}</dd>
      <dd class="muted">"With everything on"</dd>
    </div>
    <div>
      <dt>"Backup generator"</dt>
      <dd>{budget.capacity.map(watts => power(watts)) else "Not set"}</dd>
      if may_edit {
        <dd><button class="link" on.click={@is_editing = true}>"Set capacity"</button></dd>
      } else {
        <dd class="muted">"The most that it can carry"</dd>
      }
    </div>
    <div>
      <dt>"Essentials"</dt>
      <dd>{power(budget.essential_watts)}</dd>
      <dd class="muted">"With all that they need"</dd>
    </div>
    <div>
      <dt>"Spare"</dt>
      <dd>
        if @spare is some(watts) and watts >= 0 { {power(watts)} } else { "None" }
      </dd>
      <dd class="muted">"For the crew to share out"</dd>
    </div>
  </dl>
  if @spare is some(watts) and watts < 0 {
    <p class="alert danger">
      "The essentials need {power(-watts)} more than the generator can carry."
    </p>
  }
  if @is_editing {
    <CapacityDialog capacity={budget.capacity} on.close={@is_editing = false}/>
  }
}

view CapacityDialog(capacity: Watts?, on.close) {
  var draft = Draft.of(capacity)

  <AlertDialog aria-label="Backup generator" on.close={on.close()}>
    // A form that edits needs a key for its record. There's only one capacity, so any will do.
    <form
      edits={edit @draft}
      key={1}
      on.submit={
        await Server.generator.set_capacity(form)
        on.close()
      }
    >
      <WattsEntry
        heading="Backup generator"
        advice="Enter what it can safely carry, after any margin for altitude or for motors starting."
        label="Capacity in watts"
        value={edit @draft}
        typed={@draft.value()}
        on.cancel={on.close()}
      />
    </form>
  </AlertDialog>
}
