.roommates {
  display: grid;
  grid-template-columns: repeat(auto-fill, minmax(min(19rem, 100%), 1fr));
  gap: 1rem;
  padding: 0;
  outline: none;
  list-style: none;
}

.roommate { display: flex; flex-direction: column; gap: 0.6rem }
.roommate > .row { margin-top: auto; padding-top: 0.3rem }
.heading { display: flex; align-items: center; gap: 0.7rem }
.heading .end { margin-inline-start: auto }
.heading h3 { font-size: 1.15rem }
.dates, .holdings { color: var(--muted-foreground) }
.dates { font-size: 0.87rem }
.standing { width: fit-content; font-size: 0.92rem }
.holdings .amount { color: var(--foreground); font-size: 1.15rem }

.shelf {
  display: flex;
  flex-wrap: wrap;
  align-items: center;
  gap: 0.3rem 0;
  padding: 0;
  list-style: none;
}
