ol { margin: 0; padding: 0; list-style: none }
li, p { margin: 0 }

.rounds { display: grid; gap: .5rem 1rem; grid-template-columns: auto 1fr; align-items: baseline; font-size: .85rem }
.rounds > span { color: var(--muted-foreground) }
.rounds ol { display: flex; flex-wrap: wrap; gap: .3rem }
.rounds li { padding: .15rem .7rem; border-radius: 1rem; background: #ffffff1c; overflow-wrap: anywhere }
.rounds .mine { box-shadow: inset 0 0 0 1px var(--lamp); font-weight: 600 }
.rounds .taken { background: none; box-shadow: none; color: var(--muted-foreground); text-decoration: line-through }
.rounds [aria-current] { background: var(--lamp); color: var(--night); font-weight: 600 }

.log, .log ol { display: grid; gap: .75rem }
.log li { display: flex; gap: .7rem; align-items: center; overflow-wrap: anywhere }
.log small { color: var(--muted-foreground) }
