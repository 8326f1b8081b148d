.graph { margin: 0 }
.plot { position: relative; height: 13rem; margin: 1.3rem 0 2rem }
.plot svg { display: block; width: 100%; height: 100%; border-bottom: 1.5px solid var(--ink) }
.key { display: flex; flex-wrap: wrap; gap: 0 0.9rem; font-size: 0.87rem }
polygon { fill: var(--person); stroke: var(--card); stroke-width: 1.5; vector-effect: non-scaling-stroke }
