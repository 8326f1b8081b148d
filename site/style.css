@import "stet/look";

@palette { color: #b4502c; gray: warm; buttons: ink }

:root {
  --radius: 12px;
  --font-size: 15px;
  --font-heading: "Iowan Old Style", "Palatino Linotype", Palatino, Georgia, "Liberation Serif", serif;
  --background: var(--card);
  --paper: light-dark(#faf5ec, #120f0d);
  --wall: light-dark(#f4ebdc, #2e2823);
  --ink: light-dark(#33281f, #f3e9da);
}

body, .shell, .shell > header { background-color: var(--paper) }
h1 { font-size: clamp(1.9rem, 4.5vw, 2.7rem); line-height: 1.1; letter-spacing: -0.015em }
h2 { font: 700 1.45rem var(--font-heading) }
h1, h2, h3 { overflow-wrap: anywhere }
h3, p, ul, ol, dl, li { margin: 0 }
main.flow { display: grid; grid-template-columns: minmax(0, 1fr); gap: 1.25rem; align-content: start; max-width: 76rem; padding-top: 1.25rem }
main.flow > *, section > * { margin-block: 0 }
main.flow > section:not(.panel) { border-top: 0; padding-top: 0 }
section:has(> h2) { display: grid; gap: 0.5rem; align-content: start }
.brand { font: 700 1.25rem var(--font-heading) }
.amount { font-variant-numeric: tabular-nums; font-weight: 600; white-space: nowrap }

.panel {
  padding: 1.25rem;
  border: 1px solid var(--border);
  border-radius: 16px;
  background: var(--card);
}

.banner {
  display: flex;
  flex-wrap: wrap;
  align-items: center;
  justify-content: space-between;
  gap: 0.4rem 1rem;
  padding: 0.45rem 0.5rem 0.45rem 1rem;
  border-radius: 12px;
  background: var(--wall);
}

.banner button, .alert button { background: var(--card) }

/* Each roommate has one color, wherever they or their shares appear. */
.person-0 { --person: #ee8b6a }
.person-1 { --person: #5fb3a8 }
.person-2 { --person: #efc050 }
.person-3 { --person: #8ea4e8 }
.person-4 { --person: #a6c66c }
.person-5 { --person: #e39ac4 }
.person-6 { --person: #7cc7e6 }
.person-7 { --person: #c4a183 }
.person-8 { --person: #b79be0 }
.person-9 { --person: #a9b1b5 }

.dot {
  display: inline-block;
  flex: none;
  width: 0.7em;
  height: 0.7em;
  border-radius: 50%;
  background: var(--person);
}

.face.face { background: var(--person); color: #2b2119; font-weight: 700 }

@media print {
  * { print-color-adjust: exact }
}

/* A dialog's title and buttons stay in view while its body scrolls. */
dialog.form-dialog { width: min(34rem, 100vw - 1rem); max-width: none; padding: 0; overflow: hidden }
dialog.form-dialog.wide { width: min(66rem, 100vw - 1rem) }
.form-dialog > form { display: flex; flex-direction: column; gap: 0; max-width: none; max-height: calc(100dvh - 3rem) }
.form-dialog > form > h2 { margin: 0; padding: 1.25rem 1.5rem 0.75rem; font: 700 1.6rem var(--font-heading) }
.dialog-body { display: grid; gap: 1rem; padding: 0.25rem 1.5rem 1.25rem; overflow-y: auto }

.form-dialog > form > footer {
  display: flex;
  flex-wrap: wrap;
  align-items: center;
  justify-content: flex-end;
  margin: 0;
  padding: 0.85rem 1.5rem;
  border-top: 1px solid var(--border);
}

.problem { flex: 1 1 14rem; color: var(--destructive); font-weight: 500 }
.hint { color: var(--muted-foreground); font-size: 0.87rem }
.fields { display: grid; grid-template-columns: repeat(auto-fit, minmax(9rem, 1fr)); gap: 1rem; align-items: start }
.tools { --gap: 0.1rem }
:root:has(:modal) { overflow: hidden }

/* A dialog's buttons are at its foot, so messages move to the top, where the newest has room. */
:root:has(:modal) .toasts { --toasts-inset: 0.25rem 0.5rem auto auto }
:root:has(:modal) .toast ~ .toast { display: none }

/* The warning of unsaved changes stays under the top bar, unless an open dialog has it. */
.unsaved {
  flex: none;
  padding: 0.5rem 1rem;
  background: color-mix(in oklab, var(--destructive) 16%, var(--card));
  font-size: 0.92rem;
  text-align: center;
}

.unsaved button { margin-inline-start: 0.25rem; background: var(--card) }
.shell > .unsaved { position: sticky; top: 3.25rem; z-index: 5 }
.unsaved:has(~ dialog .unsaved) { visibility: hidden }
:root:has(.unsaved) { scroll-padding-top: 10rem }

/* A radio button that's drawn as its label still takes the clicks and the keys. */
:is(.switcher, .kinds) input { position: absolute; inset: 0; width: 100%; height: 100%; margin: 0; opacity: 0; cursor: pointer }
:is(.switcher, .kinds) label:has(:focus-visible) { outline: 2px solid var(--ring); outline-offset: 1px }
.switcher { display: flex; flex-wrap: wrap; width: fit-content; padding: 3px; border-radius: 11px; background: var(--wall) }

.switcher label {
  position: relative;
  display: flex;
  align-items: center;
  gap: 0.35rem;
  padding: 0.3rem 0.75rem;
  border-radius: 8px;
  color: var(--muted-foreground);
  font-weight: 500;
  white-space: nowrap;
}

.switcher label:has(:checked) { background: var(--ink); color: var(--paper) }
.chips { display: flex; flex-wrap: wrap; gap: 0.35rem }

.chip-choice {
  display: inline-flex;
  align-items: center;
  gap: 0.4rem;
  padding: 0.2rem 0.75rem 0.2rem 0.55rem;
  border: 1px solid var(--border);
  border-radius: 2rem;
  cursor: pointer;
}

.chip-choice input { margin: 0; accent-color: var(--ink) }
.chip-choice:has(:checked) { border-color: var(--person); background: color-mix(in oklab, var(--person) 28%, transparent) }

/* The lower part of the background is the floor that a thing stands on. */
.stage {
  padding: 6% 17% 2%;
  border-radius: 10px;
  background: linear-gradient(var(--wall) 84%, color-mix(in oklab, var(--wall) 92%, var(--ink)) 0);
}

.thumbnail { --stroke: 3; display: block; flex: none; width: 3.4rem }

/* A card's title is its link, which is stretched over the whole card. */
.clickable { position: relative; transition: box-shadow 0.2s, opacity 0.2s }
.clickable:hover { box-shadow: 0 6px 22px -8px light-dark(#5a3d1e55, #000) }
a.cover { color: inherit; text-decoration: none }
a.cover::after { content: ""; position: absolute; inset: 0 }

/* Words may wrap, but an amount stays with its sign. */
.workings td { white-space: normal }
.workings td:nth-child(n + 3) { white-space: nowrap }
@media screen and (width >= 50rem) {
  .workings tbody tr > :nth-child(-n + 2) { min-width: 12rem }
}

.workings.totaled tbody tr[aria-rowindex]:not(:has(~ tr[aria-rowindex])) { --row-background: var(--wall); font-weight: 600 }

@media print {
  .screen-only, .tools { display: none }
}

/* A few words with their field beside them. */
.inline { display: flex; flex-wrap: wrap; align-items: center; gap: 0.35rem 0.6rem; font-weight: 400 }
.inline > :is(input, select) { width: auto; margin: 0 }
