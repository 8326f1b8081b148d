.timeline { display: grid; grid-template-columns: fit-content(7rem) minmax(0, 1fr); gap: 1rem; padding-block: 2rem }
.names, .stays { position: relative; display: grid; grid-auto-rows: 1.7rem; align-items: center; margin: 0 }
.names span { overflow: hidden; font-weight: 500; text-overflow: ellipsis; white-space: nowrap }
.stay { min-width: 4px; height: 14px; border-radius: 7px; background: var(--person) }
.stay.ongoing { mask: linear-gradient(to left, transparent, black 2rem) }
