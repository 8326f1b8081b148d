.axis { position: absolute; inset: 0; pointer-events: none }
.axis span { position: absolute; top: 0; bottom: 0 }
.axis small { position: absolute; translate: -50% 0; font-size: 0.8rem }
.year { border-left: 1px solid color-mix(in oklab, var(--ink) 12%, transparent) }
.year small { top: calc(100% + 0.2rem); color: var(--muted-foreground) }
.today { border-left: 1.5px dashed var(--ink) }
.today small { bottom: calc(100% + 0.1rem); color: var(--ink); font-weight: 600 }
