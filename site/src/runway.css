.runway-row {
  position: relative;
  display: grid;
  grid-template-columns: minmax(0, 1fr) minmax(0, 1.2fr);
  gap: .75rem 2rem;
  align-items: center;
  margin: 0;
  padding: .9rem 1.1rem;
  border: 1px solid var(--border);
  border-radius: var(--radius);
  background: var(--card);
}

/* The trim's link covers its row. */
.runway-row:hover { border-color: var(--primary) }
.runway-row :global(a)::after { content: ""; position: absolute; inset: 0 }

.reach { display: grid; gap: .6rem }
.runway { display: flex; gap: 2px; height: .65rem; overflow: hidden; border-radius: 1rem }
.runway > span { min-width: 3px }
.finished { background: light-dark(#cfc3cc, #5d515b) }
.covered { background: var(--good) }
.bare { background: repeating-linear-gradient(120deg, var(--bad) 0 3px, color-mix(in srgb, var(--bad) 20%, transparent) 3px 7px) }

.figures { display: grid; grid-template-columns: 1.3fr .8fr 1.2fr 1.05fr; gap: .5rem; align-items: baseline; margin: 0 }
.figures dt { color: var(--muted-foreground); font-size: .78rem; font-weight: 400 }
.figures dd { margin: 0; font-variant-numeric: tabular-nums }
.suggested { padding: .4rem .7rem; border-radius: var(--radius); background: var(--muted) }
.suggested dd { font-size: 1.15rem; font-weight: 700 }
[data-outlook=short] .suggested { background: color-mix(in srgb, var(--gold) 28%, transparent) }
[data-outlook=short] .suggested dt { color: inherit }

.legend { display: flex; flex-wrap: wrap; gap: .25rem 1rem; font-size: .82rem }
.legend i { display: inline-block; width: 1.1rem; height: .6rem; margin-inline-end: .35rem; border-radius: 1rem }

@media (width < 58rem) { .runway-row { grid-template-columns: minmax(0, 1fr) } }
@media (width < 30rem) { .figures { grid-template-columns: 1fr 1fr } .suggested { margin-inline-start: -.7rem } }
