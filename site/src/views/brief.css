header {
  grid-area: brief;
  display: grid;
  grid-template-columns: minmax(0, 1fr) auto;
  align-items: center;
  column-gap: 0.6rem;
}

.title { display: flex; flex-wrap: wrap; align-items: baseline; column-gap: 0.6rem }
h2 { margin: 0; overflow-wrap: anywhere }
#par { color: var(--muted-foreground) }
#given { margin-inline-start: 0.3rem; white-space: nowrap; color: var(--gold) }

p { grid-column: 1 / -1; margin: 0 }
#tip { font-size: 1rem; color: var(--leaf) }
#tip.hint { color: #ff9ccb }

/* The board mustn't move when a hint takes the place of a longer tip. */
@media (width < 62rem) {
  #tip { min-height: 2lh; font-size: 0.9rem; line-height: 1.25rem }
}

/* Neither a name nor a warning may add a line, or the window would scroll. */
@media (width >= 62rem) {
  .title { flex-wrap: nowrap; white-space: nowrap }
  h2 { white-space: nowrap; overflow: hidden; text-overflow: ellipsis }

  header:has(.alert) { grid-template-columns: auto minmax(0, 1fr) auto }

  .alert {
    grid-area: 1 / 2;
    align-self: stretch;
    align-items: center;
    padding-block: 0;
    font-size: 0.85rem;
    line-height: 1;
  }
}
