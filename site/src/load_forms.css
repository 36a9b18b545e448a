.load-dialog { width: 38rem }
.pair { display: grid; gap: 1rem; grid-template-columns: 3fr 2fr }
.needs { display: grid; gap: .375rem }
.remove { margin-inline-end: auto }

.kinds { display: grid; gap: .5rem; grid-template-columns: repeat(auto-fit, minmax(10rem, 1fr)) }
.kinds label { align-items: start; padding: .6rem; border: 1px solid var(--border); border-radius: var(--radius) }
.kinds label:has(:checked) { border-color: var(--ring); background: var(--selected) }
.kinds small { display: block }

.symbols { display: flex; flex-flow: row wrap; gap: .4rem }
.symbols label { position: relative; border-radius: 30%; font-size: 1.1rem; cursor: pointer }
.symbols label:has(:checked) :global(.load-icon) { background: var(--lamp); color: var(--night) }
.symbols label:has(:focus-visible) { outline: 2px solid var(--ring); outline-offset: 2px }
