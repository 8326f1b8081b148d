.graph { margin: 0 }
.plot { position: relative; height: 13rem; margin: 1.3rem 0 2rem }
.plot svg { display: block; width: 100%; height: 100%; border-bottom: 1.5px solid var(--ink) }
.price { position: absolute; top: 0.3rem; left: 0.4rem; padding: 0 0.3rem; border-radius: 5px; background: var(--card); font-weight: 600 }
polygon { fill: var(--person); stroke: var(--card); stroke-width: 1.5; vector-effect: non-scaling-stroke }
