.lists { --gap: 1.25rem }
.panel { display: flex; flex-direction: column; gap: 0.2rem }
.panel h2 { margin: 0 0 0.4rem }

.to-do {
  display: flex;
  align-items: center;
  gap: 0.8rem;
  max-width: none;
  margin: 0 -0.5rem;
  padding: 0.5rem;
  border-radius: 10px;
  cursor: pointer;
}

.to-do:hover { background: var(--wall) }
.to-do:has(:disabled) { background: none; color: var(--muted-foreground); cursor: default }
.to-do input { margin: 0 }
.to-do:has(:checked) :global(:is(.amount, .parcel b)) { color: var(--muted-foreground); text-decoration: line-through }

.so-far { display: grid; gap: 0.2rem; padding-inline-start: 1.8rem; font-size: 0.92rem }
.so-far:has(*) { padding-bottom: 0.5rem }
.so-far p { display: flex; align-items: center; gap: 0.5rem }
.so-far button { flex: none; margin-inline-start: auto }
.part { color: var(--muted-foreground) }
.replaced :global(.payment) { flex: none; padding-block: 0.35rem }
