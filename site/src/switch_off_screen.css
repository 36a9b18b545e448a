.alert p { margin: 0 }

.staying-on { display: grid; gap: .6rem; grid-template-columns: repeat(auto-fill, minmax(10.5rem, 1fr)); padding: 0 }
.staying-on li { margin: 0 }
.comfort :global(.load-icon) { background: var(--lamp); color: var(--night) }
