.settle { display: grid; grid-template-columns: minmax(0, 1fr) 20rem; gap: 1.5rem; align-items: start }
.questions { display: grid; gap: 0.9rem }
.questions :global(ul) { padding: 0; list-style: none }

.receipt {
  position: sticky;
  top: 0;
  display: grid;
  gap: 0.6rem;
  padding: 1.1rem;
  border-radius: 14px;
  background: var(--wall);
}

.receipt h3 { font: 700 1.15rem var(--font-heading) }
.receipt h3:not(:first-child) { margin-top: 0.4rem; padding-top: 0.8rem; border-top: 1.5px dashed var(--input) }

@media (width < 58rem) {
  .settle { grid-template-columns: minmax(0, 1fr) }
  .receipt { position: static }
}
