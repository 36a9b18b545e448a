// What to switch off next if the backup gives less, in steps that can be followed on paper.
import ../../share/units { power }
import ../../src/shown_steps { ShownStep }

pub view Steps(steps: List<ShownStep>, due_count: Int) {
  <section>
    <h2>"If the backup gives less"</h2>
    <p class="muted">
      "Switch off everything above first. "
      "Then go down these steps until the backup can carry what's left."
      if due_count > 0 {
        " The loads of the steps that are due are also listed above."
      }
    </p>
    <ol class="steps">
      for i, step in steps key i {
        <StepCard number={i + 1} step={step} is_due={i < due_count}/>
      }
    </ol>
  </section>
}

view StepCard(number: Int, step: ShownStep, is_due: Bool) {
  <li class="step card" class.due={is_due}>
    <div class="step-heading">
      <span class="step-number">"{number}"</span>
      <h3>{step.title}</h3>
      if is_due { <strong class="badge warning">"Due"</strong> }
    </div>
    for line in step.lines {
      <div class="step-line">
        <span class="load-words">
          <b>{line.name}</b><small class="muted">{line.spot.in_words()}</small>
        </span>
        <span class="number muted">{power(line.watts)}</span>
      </div>
    }
    <p class="leaves">"That leaves {power(step.watts_left)} on."</p>
  </li>
}
