.kinds { --stroke: 3.2; display: grid; grid-template-columns: repeat(8, 1fr); gap: 0.2rem }
.kinds :global(label) { position: relative; display: block; padding: 0.3rem; border-radius: 10px; cursor: pointer }
.kinds :global(label:hover) { background: var(--wall) }
.kinds :global(label:has(:checked)) { background: var(--wall); box-shadow: inset 0 0 0 1.5px var(--ink) }
.payers { display: grid; gap: 0.4rem }
.payers strong { font-weight: 500 }

@media (width < 30rem) {
  .kinds { grid-template-columns: repeat(5, 1fr) }
}
