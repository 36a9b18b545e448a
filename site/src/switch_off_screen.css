.alert p { margin: 0 }
.places { display: grid; gap: 1rem; grid-template-columns: repeat(auto-fill, minmax(min(19rem, 100%), 1fr)); align-items: start }
.places .card { break-inside: avoid }
.places h2 { margin-bottom: .6rem }
.breaker { display: flex; gap: .7rem; align-items: center; min-height: 3.25rem; border-top: 1px solid var(--border) }
.breaker kbd { flex: none; padding: .15rem .45rem; color: var(--foreground); font-size: .9rem; font-weight: 600 }
.name { display: grid; flex: 1; overflow-wrap: anywhere }

.staying-on { display: grid; gap: .6rem; grid-template-columns: repeat(auto-fill, minmax(10.5rem, 1fr)); padding: 0 }
.staying-on li { margin: 0 }
.comfort :global(.load-icon) { background: var(--lamp); color: var(--night) }
