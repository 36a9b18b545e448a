/* One column, so that there's only one way to go down the steps. As a grid, Chromium could leave a
   step off a printout. */
.steps { max-width: 40rem; padding: 0; list-style: none }
.step { margin: 0 }
.step + .step { margin-top: .75rem }
.step, .step-line { break-inside: avoid }
.step-heading { display: flex; gap: .6rem; align-items: center; padding-bottom: .6rem }
.step-heading h3 { flex: 1; margin: 0; overflow-wrap: anywhere }
.step-number {
  display: grid; flex: none; place-items: center; min-width: 1.9rem; height: 1.9rem; padding: 0 .3rem;
  border: 2px solid; border-radius: 1rem; font-weight: 700;
}
.step-line { display: flex; gap: .7rem; align-items: center; justify-content: space-between; padding: .45rem 0; border-top: 1px solid var(--border) }
.step-line .number { white-space: nowrap }
.leaves { margin: 0; padding-top: .6rem; border-top: 1px solid var(--border); font-weight: 600 }
.due { border-color: var(--warning) }
.held-offer { max-width: 40rem; border-style: dashed; break-inside: avoid }
.held-offer p { margin: 0 }
.offer-button { margin-top: .6rem }
