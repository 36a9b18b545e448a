.groups { display: grid; gap: 1.75rem }
.group { display: grid; gap: .75rem }
ul { display: grid; gap: .75rem; grid-template-columns: repeat(auto-fill, minmax(15rem, 1fr)); margin: 0; padding: 0 }
li {
  display: flex; flex-direction: column; gap: .5rem; margin: 0; padding: .85rem;
  border: 1px solid var(--border); border-radius: .85rem; background: var(--card);
}
.top-line, .bottom-line { display: flex; gap: .6rem; align-items: center }
.top-line :global(.load-icon) { font-size: 1.1rem }
.bottom-line { margin-top: auto }
h3 { flex: 1; margin: 0; font-size: .95rem; overflow-wrap: anywhere }
strong { white-space: nowrap; font-variant-numeric: tabular-nums }
p, small { margin: 0; color: var(--muted-foreground); font-size: .8rem }
small { flex: 1 }

.lit { border-color: color-mix(in srgb, var(--lamp) 60%, transparent); background: var(--lamp-soft) }
.lit :global(.load-icon) { background: var(--lamp); color: var(--night); box-shadow: 0 0 14px #f7b53899 }
.lit small { color: var(--lamp-text); font-weight: 600 }
.off { border: 1px dashed var(--input); background: none; color: var(--muted-foreground) }
.off :global(.load-icon) { color: inherit }

.heading { display: flex; flex-wrap: wrap; gap: 0 1rem; align-items: baseline; justify-content: space-between }
.star[aria-pressed=true] { background: none; color: var(--lamp-text) }
.star[aria-pressed=true] :global(svg) { fill: var(--lamp) }
