.question {
  display: grid;
  grid-template-columns: 4.6rem minmax(0, 1fr) auto;
  gap: 0 0.8rem;
  align-items: center;
  padding: 0.8rem 0;
  border-top: 1px solid var(--border);
}

.question > :global(.switcher) { max-width: 26rem }
.picture { --stroke: 2.6; grid-row: span 2; align-self: start; transition: opacity 0.3s, translate 0.3s }
.picture.leaving { opacity: 0.35; translate: -0.4rem 0 }
.about h3 { font-size: 1.05rem }
.worth { color: var(--muted-foreground); font-size: 0.87rem; font-weight: 400 }
.more { display: grid; grid-column: 2 / -1; gap: 0.35rem; font-size: 0.92rem }
.more:has(*) { padding-top: 0.5rem }
.money { display: flex; flex-wrap: wrap; align-items: center; gap: 0.35rem 0.6rem }
.debts { flex: 1 1 9rem }

@media (width < 38rem) {
  .question { grid-template-columns: 3.6rem minmax(0, 1fr) }
  .picture { grid-row: auto }
  .question > :global(.switcher) { margin-top: 0.5rem }
  .question > :global(.switcher), .more { grid-column: 1 / -1 }
}
