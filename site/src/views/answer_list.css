ol { margin: 0; padding: 0; list-style: none }
li + li { border-top: 1px solid var(--rule) }

button { display: grid; grid-template-columns: auto auto 0.85rem; gap: 0.7rem; justify-content: stretch; align-items: center; width: 100%; padding: 0.45rem 1.25rem; font-size: 0.85rem; line-height: 1.3; text-align: start }
button:hover, button[aria-current] { background: var(--highlight) }
button[aria-current] { box-shadow: inset 4px 0 var(--signal) }
button :global(svg) { width: 0.85rem; color: var(--muted-foreground) }
b { text-align: end }
