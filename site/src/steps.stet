// What to switch off next if the backup gives less, in steps that can be followed on paper.
// tap_guard.stet has to list each mutation that's called here.
import ../../share/units { power }
import ../../src/shown_steps { ShownPick, ShownStep }
import ../../src/step_offers
import ../../src/switch_off { SwitchOffList }

pub view Steps(list: SwitchOffList) {
  <section class="headed-sheets">
    <h2>"If the backup gives less"</h2>
    <p class="muted">
      "Switch off everything above first. "
      "Then go down these steps until the backup can carry what's left."
      if list.due_count > 0 {
        " The loads of the steps that are due are also listed above."
      }
    </p>
    for held in list.held_offers key held.pick.load_id {
      <div class="held-offer card">
        <div class="step-heading"><h3>{held.title}</h3><OfferedMark/></div>
        <p class="muted">
          "This isn't a step. It's essential or another load needs it, so it can't go off by itself."
        </p>
        <OfferButton plan_number={list.plan_number} pick={held.pick}/>
      </div>
    }
    <ol class="steps">
      for i, step in list.steps key step.pick?.load_id else "" {
        <StepCard number={i + 1} step={step} is_due={i < list.due_count}>
          if list.shortfall is not none and step.pick is some(pick) {
            <OfferButton plan_number={list.plan_number} pick={pick}/>
          }
        </StepCard>
      }
    </ol>
  </section>
}

view StepCard(number: Int, step: ShownStep, is_due: Bool, children: view()) {
  <li class="step card" class.due={is_due}>
    <div class="step-heading">
      <span class="step-number">"{number}"</span>
      <h3>{step.title}</h3>
      if step.pick?.is_offered == true { <OfferedMark/> }
      if is_due { <strong class="badge warning">"Due"</strong> }
    </div>
    for line in step.lines {
      <div class="step-line">
        <span class="load-words">
          <b>{line.name}</b><small class="muted">{line.spot.in_words()}</small>
        </span>
        <span class="number muted">{power(line.watts)}</span>
      </div>
    }
    <p class="leaves">"That leaves {power(step.watts_left)} on."</p>
    children()
  </li>
}

view OfferedMark() { <strong class="badge success offered">"Offered"</strong> }

view OfferButton(plan_number: Int, pick: ShownPick) {
  if pick.is_mine {
    <button
      class="offer-button screen-only"
      on.click={
        if pick.is_offered {
          await Server.step_offers.take_back(plan_number, pick.load_id)
        } else {
          await Server.step_offers.offer(plan_number, pick.load_id)
        }
      }
    >
      if pick.is_offered { "Take it back" } else { "Give this up first" }
    </button>
  }
}
