.drawing { display: block; width: 100%; height: auto }
.unpainted { fill: var(--card) }

.stripe {
  fill: light-dark(var(--person), color-mix(in oklab, var(--person) 72%, black));
  clip-path: inset(0 0 0 var(--from)) fill-box;
  transition: clip-path 0.4s ease, fill 0.2s;
}

.stripe.dimmed { fill: var(--card) }

.ink {
  fill: none;
  stroke: var(--ink);
  stroke-width: var(--stroke, 1.8);
  stroke-linecap: round;
  stroke-linejoin: round;
}

@media (prefers-reduced-motion) {
  .stripe { transition: none }
}
