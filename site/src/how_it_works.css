.steps { display: grid; gap: 1.5rem; padding: .75rem 0; list-style: none }
li { display: grid; grid-template-columns: auto 1fr; gap: .15rem 1rem }
li > :global(svg) { grid-row: span 2; width: 1.5rem; height: 1.5rem; color: var(--primary-text) }
p { color: var(--muted-foreground) }
