.tools {
  grid-area: tools;
  display: grid;
  gap: 0.6rem;
  align-content: start;
  container-type: inline-size;
}

.line { display: flex; flex-wrap: wrap; align-items: center; gap: 0.45rem }

/* There's always room for eight copies, so nothing moves from under a finger as they come and go. */
.top {
  display: grid;
  grid-template: "add picker history" / auto minmax(0, 1fr) auto;
  align-items: center;
  gap: 0.3rem 0.45rem;
}

.picker { grid-area: picker; display: grid; grid-template: 1.75rem / repeat(8, minmax(0, 2.2rem)) }
.history { grid-area: history; display: flex }

@container (width < 29.5rem) {
  .top { grid-template-areas: "add . history" "picker picker picker" }
}

.copy {
  display: grid;
  place-items: center;
  width: 1.75rem;
  height: 1.75rem;
  min-height: 0;
  padding: 0;
  border-radius: 50%;
  color: #1e2b24;
  font-weight: 700;
}

.copy[aria-pressed="true"] { box-shadow: 0 0 0 2px var(--night), 0 0 0 4px var(--cream) }

.slider {
  flex: 1 1 5rem;
  grid-template-columns: 1fr auto;
  gap: 0;
  margin-inline-end: 0.5rem;
  color: var(--muted-foreground);
}

.track { grid-column: 1 / -1; width: 100%; margin: 0 }
.amount { color: var(--cream); font-variant-numeric: tabular-nums }

.fine { flex-wrap: nowrap; align-items: stretch }

/* On a phone these go right under the board, to be in view with it and the match. */
@media (width < 40rem) {
  .fine { order: -1; gap: 0.25rem }
  .fine > button { flex: 1; flex-direction: column; gap: 0; min-width: 0; height: 2.25rem; padding: 0 }
  .fine span { font-size: 0.7rem; line-height: 1.2 }
}
