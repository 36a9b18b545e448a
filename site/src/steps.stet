// What to switch off next if the backup gives less, in steps that can be followed on paper.
import ../../share/units { power }
import ../../src/shown_steps { ShownStep }

pub view Steps(steps: List<ShownStep>) {
  <section>
    <h2>"If the backup gives less"</h2>
    <p class="muted">
      "Switch off everything above first. "
      "Then go down these steps until the backup can carry what's left."
    </p>
    <ol class="steps">
      for i, step in steps key i { <StepCard number={i + 1} step={step}/> }
    </ol>
  </section>
}

view StepCard(number: Int, step: ShownStep) {
  <li class="step card">
    <div class="step-heading">
      <span class="step-number">"{number}"</span>
      <h3>{step.title}</h3>
    </div>
    for line in step.lines {
      <div class="step-line">
        <span class="load-words">
          <b>{line.name}</b><small class="muted">{line.spot.in_words()}</small>
        </span>
        <span class="number muted">{power(line.watts)}</span>
      </div>
    }
    <p class="leaves">"That leaves {power(step.watts_left)} on."</p>
  </li>
}
