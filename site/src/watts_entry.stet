// All that a dialog for watts shows, for the capacity and for a shortfall. Each of those keeps just
// its own draft and form, since their figures have different types and a draft can't be generic.
import ../../share/units { power }
import ./layout { Field }

// `typed` is the draft's value, which is read back in kW. Pass the draft itself as `value`.
pub view WattsEntry(heading: Str, advice: Str, label: Str, typed: Int?, on.cancel, ...input) {
  <h2>{heading}</h2>
  <p class="muted">{advice}</p>
  <Field label={label} required autofocus inputmode="numeric" .../>
  <output>
    if typed is some(watts) { "That's {power(watts)}." } else { "1 kW is 1000 watts." }
  </output>
  <footer>
    <button type="button" on.click={on.cancel()}>"Cancel"</button>
    <button class="primary">"Save"</button>
  </footer>
}
