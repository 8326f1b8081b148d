.halves { display: grid; grid-template-columns: minmax(0, 2fr) minmax(0, 3fr); gap: 1.25rem; align-items: start }
.panel { display: grid; gap: 1rem }
.panel > * { margin: 0 }
.stage { --stroke: 1.4 }
.owner-list, .chapters { display: grid; gap: 0.6rem; padding: 0; list-style: none }
.owner-list li { display: flex; align-items: center; gap: 0.7rem }
.name { flex: 1; overflow-wrap: anywhere }
.chapters li { display: grid; grid-template-columns: 6.8rem minmax(0, 1fr); gap: 0.5rem }
.chapters time { color: var(--muted-foreground) }

@media (width < 50rem) {
  .halves { grid-template-columns: minmax(0, 1fr) }
}
