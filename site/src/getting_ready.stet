// What the first screen shows before the first picking.
import icons { Icon }

pub view GettingReady(is_technician: Bool) {
  <div class="panel dark">
    <hgroup>
      <h1>"If the generator fails, what stays on?"</h1>
      <p>"The picking hasn't started yet. It will appear here when it does."</p>
    </hgroup>
  </div>
  <div class="columns">
    <div class="card stack">
      <h2 class="row"><Icon name={icons.plug}/>"Essentials come first"</h2>
      <p class="muted">
        "The technician lists every load, and enters what the backup generator can carry."
      </p>
      if is_technician { <a class="button" href="/loads">"1. List the loads"</a> }
    </div>
    <div class="card stack">
      <h2 class="row"><Icon name={icons.users}/>"Everyone gets a turn"</h2>
      <p class="muted">
        "Each of you protects one comfort, with all that it needs. Then the order reverses."
      </p>
      if is_technician { <a class="button" href="/crew">"2. Invite the crew"</a> }
    </div>
    <div class="card stack">
      <h2 class="row"><Icon name={icons.power}/>"The rest goes off"</h2>
      <p class="muted">
        "When nothing else fits, whatever is left becomes the agreed switch-off list."
      </p>
      if is_technician {
        <a class="button primary" href="/start">"3. Start a picking"</a>
      }
    </div>
  </div>
}
