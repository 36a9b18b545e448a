/* It mustn't move a box, or take a tap that's meant for one. */
.dropped {
  position: fixed; inset: 3.75rem 1rem auto; z-index: 10; max-width: 28rem; margin: 0 auto;
  border: 2px solid var(--warning); background: var(--card); box-shadow: 0 4px 16px #0004;
  font-weight: 600; pointer-events: none;
}
