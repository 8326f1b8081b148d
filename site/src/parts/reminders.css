.reminders {
  display: grid;
  grid-template-columns: repeat(auto-fill, minmax(min(15rem, 100%), 1fr));
  gap: 0.5rem 1rem;
  padding: 0;
  list-style: none;
}

li {
  display: flex;
  align-items: center;
  gap: 0.55rem;
  padding: 0.5rem 0.6rem;
  border: 1.5px dashed color-mix(in oklab, var(--ink) 22%, transparent);
  border-radius: 14px;
}

li p { flex: 1; font-size: 0.87rem; line-height: 1.3; overflow-wrap: anywhere }
li :global(.face) { width: 1.7rem; height: 1.7rem }
li :is(button, a) { flex: none }

/* On a phone they scroll sideways, so that they don't push the belongings out of sight. */
@media (width < 38rem) {
  .reminders { display: flex; gap: 0.5rem; overflow-x: auto }
  li { flex: 0 0 85% }
}
