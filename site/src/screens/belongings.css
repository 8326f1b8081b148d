.stakes { display: grid; gap: 0.6rem }
.bar { display: flex; gap: 3px; height: 14px }
.bar span { flex-basis: 0; min-width: 4px; border-radius: 7px; background: var(--person) }
.legend { display: flex; flex-wrap: wrap; gap: 0.25rem }

.stake {
  display: flex;
  align-items: center;
  gap: 0.55rem;
  width: auto;
  padding: 0.35rem 0.9rem 0.35rem 0.45rem;
  border-radius: 2rem;
}

.stake:hover, .stake[aria-pressed="true"] { background: var(--wall) }
.stake[aria-pressed="true"] { box-shadow: inset 0 0 0 1.5px var(--ink) }
.who { display: grid; line-height: 1.25; text-align: start }
.who small { color: var(--muted-foreground) }

.things {
  display: grid;
  grid-template-columns: repeat(auto-fill, minmax(min(15rem, 45%), 1fr));
  gap: 1rem;
  padding: 0;
  list-style: none;
}

.thing {
  padding: 0.5rem 0.9rem 0.9rem;
  border: 1px solid var(--border);
  border-radius: 16px;
  background: var(--card);
}

.thing.faded { opacity: 0.4 }

.stage { margin: 0 -0.4rem 0.7rem }

.caption {
  display: flex;
  flex-wrap: wrap;
  align-items: baseline;
  justify-content: space-between;
  gap: 0 0.5rem;
  margin-bottom: 0.25rem;
}

.caption h3 { font-size: 1.15rem }

.nothing-yet { display: grid; justify-items: center; gap: 1rem; padding-block: 3rem; text-align: center }
.nothing-yet :global(.drawing) { width: 12rem }

@media (width < 38rem) {
  .legend { flex-wrap: nowrap; overflow-x: auto; white-space: nowrap }
  .stake { flex: none }
  .things { gap: 0.6rem }
  .caption h3 { width: 100%; font-size: 1rem }
}
