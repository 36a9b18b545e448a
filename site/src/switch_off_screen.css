.alert p { margin: 0; overflow-wrap: anywhere }
.edition { color: var(--foreground); font-weight: 600 }

.staying-on { display: grid; gap: .6rem; grid-template-columns: repeat(auto-fill, minmax(10rem, 1fr)); padding: 0 }
.staying-on li { margin: 0; break-inside: avoid }

/* A printer would otherwise leave out the yellow, which the list explains. */
.comfort :global(.load-icon) { background: var(--lamp); color: var(--night); print-color-adjust: exact }
