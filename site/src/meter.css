.meter { display: grid; gap: .9rem }
.bar, i { background: repeating-linear-gradient(-45deg, #ffffff30 0 2px, #ffffff0a 2px 7px) }
.bar { display: flex; height: 2.75rem; overflow: hidden; border-radius: .6rem }
.bar > div { display: grid; flex: none; place-content: center; container-type: inline-size; box-shadow: inset -1px 0 var(--night) }
.essentials { background: var(--ice) }
.picked { background: var(--lamp) }
.bar :global(.load-icon) { background: none; color: var(--night) }
@container (max-width: 1.3rem) { .bar :global(.load-icon) { display: none } }

dl { display: flex; flex-wrap: wrap; gap: .5rem clamp(.75rem, 4vw, 3rem); margin: 0 }
dl > :last-child { margin-inline-start: auto; text-align: end }
dt { color: var(--muted-foreground); font-size: .8rem; font-weight: 400 }
dd { margin: 0; font-size: clamp(.9rem, 2.5vw, 1.4rem); font-weight: 600; font-variant-numeric: tabular-nums }
i { display: inline-block; width: .65rem; height: .65rem; margin-inline-end: .35rem; border-radius: 3px }
