.places { display: grid; gap: 1rem; grid-template-columns: repeat(auto-fill, minmax(min(19rem, 100%), 1fr)); align-items: start }
.places .card { break-inside: avoid }
.places h2 { margin-bottom: .6rem; overflow-wrap: anywhere }
.breaker { display: flex; gap: .7rem; align-items: center; min-height: 3.25rem; border-top: 1px solid var(--border) }
.breaker kbd { flex: none; max-width: 30%; overflow-wrap: anywhere; white-space: normal; padding: .15rem .45rem; color: var(--foreground); font-size: .9rem; font-weight: 600 }
.name { display: grid; flex: 1; overflow-wrap: anywhere }
.name small { color: var(--success) }

/* A box is large enough to hit with a glove on. */
.breaker input { width: 1.6rem; height: 1.6rem; margin: 0 }

/* A printout is for a later day, so its boxes are always empty. */
@media print {
  .breaker::before { content: ""; flex: none; width: 1.6rem; height: 1.6rem; border: 1px solid; border-radius: .25rem }
}

.progress { display: flex; flex-wrap: wrap; gap: .5rem; align-items: baseline; justify-content: space-between; font-weight: 500 }
.progress progress { width: 100% }
