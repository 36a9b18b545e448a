@import "stet/look";

/* Ice blue is for what has to stay on, and lamplight for what the crew have chosen. */
@palette { color: #1f5f99; gray: cool }

:root {
  --radius: 10px;
  --night: #0b1a2e;
  --ice: light-dark(#35699b, #5b93c9);
  --lamp: #f7b538;
  --lamp-soft: light-dark(#fff5dc, #382b10);
  --lamp-text: light-dark(#7a4d00, #ffd582);
}

/* The palette's dark grays look muddy against the night sky. */
.dark { --background: var(--night); --card: #12263f; --secondary: #27405f; --accent: #2c4768; --muted-foreground: #b4c3d6 }
.shell > header, .shell > header nav { background: var(--night) }
.brand svg { color: var(--lamp) }
.own-account { display: flex; gap: .5rem; align-items: center; color: inherit; text-decoration: none }

@media print { .shell > header, .screen-only { display: none !important } }

/* The crew split up with a printout's sheets, and a browser repeats a table's header on each one. */
@media print {
  .headed-sheets { display: table; table-layout: fixed; width: 100% }
  .headed-sheets > h2 { display: table-header-group; break-inside: avoid; line-height: 2 }
}

.top { align-items: start }
.with-aside { display: grid; gap: 2rem; grid-template-columns: minmax(0, 1fr); align-items: start }
@media (min-width: 60rem) { .with-aside { grid-template-columns: minmax(0, 1fr) 20rem } }

.load-name { display: inline-flex; gap: .6rem; align-items: center; font-weight: 500 }
.load-words { display: grid; line-height: 1.3; overflow-wrap: anywhere }
.load-words b { font-weight: 500 }
.load-icon {
  display: inline-grid; flex: none; place-items: center; width: 2em; height: 2em;
  border-radius: 30%; background: var(--secondary); color: var(--primary-text);
}
.badge[data-kind=Essential] { background: var(--selected); color: var(--primary-text) }
.badge[data-kind=Comfort] { background: var(--lamp-soft); color: var(--lamp-text) }

/* The picking and a visitor's screens stand under an aurora. */
.panel, .porch {
  color: var(--foreground);
  background:
    radial-gradient(70% 55% at 25% 0, #2fd6a040, transparent),
    radial-gradient(60% 60% at 80% 0, #5a6bff40, transparent),
    var(--night);
}
.panel { display: grid; gap: 1.5rem; grid-template-columns: minmax(0, 1fr); padding: clamp(1rem, 3vw, 1.75rem); border-radius: 1.1rem }
.panel + *, .stats, .stats + * { margin-top: 1.75rem }
.banner { display: flex; flex-wrap: wrap; gap: .75rem; align-items: center }
.banner hgroup { flex: 1 1 12rem; overflow-wrap: anywhere }
.lamplit { color: var(--lamp) }
.porch { display: grid; align-content: center; min-height: 100dvh }
.welcome { display: grid; gap: .5rem; justify-items: center; max-width: none; text-align: center; text-wrap: balance }
.welcome svg { width: 3rem; height: 3rem; color: var(--lamp); filter: drop-shadow(0 0 14px var(--lamp)) }
.sign-in { width: 100%; max-width: 24rem; margin-inline: auto }
.signed-out { visibility: hidden }
.sign-in-again { width: 26rem; border: 0; background: none; box-shadow: none }
.sign-in-again[open] { display: grid; gap: 1rem }
.sign-in-again > .row { order: -1 }
.sign-in-again::backdrop { background: var(--background) }
