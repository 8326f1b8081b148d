.owners {
  display: flex;
  flex-wrap: wrap;
  gap: 0.1rem 0.65rem;
  color: var(--muted-foreground);
  font-size: 0.85rem;
  font-weight: 400;
}

.owner { display: inline-flex; align-items: center; gap: 0.3em; overflow-wrap: anywhere }
