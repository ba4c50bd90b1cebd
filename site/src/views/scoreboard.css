.scoreboard {
  grid-area: score;
  display: grid;
  grid-template:
    "match settle meter" "match tally tally" "verdict verdict verdict" / 6rem 4rem minmax(0, 1fr);
  align-content: start;
  gap: 0.15rem 0.75rem;
  font-variant-numeric: tabular-nums lining-nums;
}

p { margin: 0 }

.match { grid-area: match; color: var(--muted-foreground) }
.match strong { display: block; font: 600 2.5rem/1 var(--font-heading); color: var(--cream) }
.won .match strong { color: var(--leaf) }

#settle { grid-area: settle }

.meter {
  grid-area: meter;
  position: relative;
  height: 0.6rem;
  margin-top: 1.15rem;
  border-radius: 1rem;
  background: #ffffff1c;
}

.fill { height: 100%; border-radius: inherit; background: #cfc8a8; transition: width 120ms }
.won .fill { background: var(--leaf) }

.mark {
  position: absolute;
  bottom: 100%;
  translate: -50%;
  font-size: 1.1rem;
  line-height: 1.1;
  color: #ffffff50;
  transition: color 200ms, scale 400ms cubic-bezier(0.3, 4, 0.6, 1);
}

.mark.earned { color: var(--gold); scale: 1.2 }

.tally { grid-area: tally; display: flex; flex-wrap: wrap; align-items: center; gap: 0 0.9rem }
.tally button { margin-inline-start: auto }
.count i { display: inline-block; width: 0.7em; height: 0.7em; margin-inline-end: 0.4em }

.verdict {
  grid-area: verdict;
  display: flex;
  align-items: center;
  justify-content: space-between;
  gap: 0.75rem;
  min-height: 2.25rem;
  line-height: 1.25;
  color: var(--muted-foreground);
}

#settled { color: var(--leaf) }
.won #verdict { color: var(--cream); font-weight: 600 }

/* The score has room for its longest words. If it shrank, a page that's scrolled to its end would
   move, and Undo with it. */
@container (width < 54rem) {
  .scoreboard { min-height: 8.25rem }
}

@media (pointer: coarse) {
  .verdict { min-height: 2.75rem }

  @container (width < 60rem) {
    .scoreboard { min-height: 10rem }
  }
}

@media (40rem <= width < 62rem) {
  .scoreboard { min-height: 11.5rem }
}

@media (40rem <= width < 62rem) and (pointer: coarse) {
  .scoreboard { min-height: 15.75rem }
}

/* In a narrow column the meter needs its whole row. */
@media (width < 62rem) {
  .scoreboard { grid-template: "match meter" "settle tally" "verdict verdict" / 6rem minmax(0, 1fr) }
  #settle { align-self: start }
}

/* Here the score is above the board, so its height is fixed, or it would move the board mid-drag. */
@media (width < 40rem) {
  .scoreboard { display: block; position: relative; height: 11rem; font-size: 0.8rem }
  .match strong { display: inline; font-size: 1.75rem }
  #settle { position: absolute; inset-block-start: 0; inset-inline-end: 0; width: 3.4rem; padding: 0 }
  .mark { font-size: 0.6rem; margin-bottom: 0.1rem }
  .meter { margin-block: 0.9rem 0.25rem }
  .tally { display: grid; grid-template-columns: 1fr auto; gap: 0; line-height: 1.35 }
  .tally button { grid-area: 1 / 2 / 3 }
  .verdict { display: grid; justify-content: stretch; gap: 0.25rem; margin-top: 0.2rem; line-height: 1.15 }
  .verdict a { min-height: 1.75rem; padding-block: 0 }
}

@media (width < 23rem) {
  .match strong { font-size: 1.35rem; line-height: 1.75rem }
  #settled { font-size: 0.72rem }
}
