.entry { display: flex; flex: 1; align-items: center; gap: 0.7rem; min-width: 0; font-weight: 400 }
.faces { display: flex; flex: none }
.faces :global(.face) { box-shadow: 0 0 0 2px var(--card) }
.faces :global(.face + .face) { margin-inline-start: -0.45rem }
.words { flex: 1; overflow-wrap: anywhere }
.words :global(small) { display: block; color: var(--muted-foreground) }
.amount { font-size: 1.1rem }
