/* The score keeps room for its longest messages, which are a line from Settle, the verdict and the
   link onward. If its height changed with them, the board or Undo would move from under a finger.
   Just one row of this table applies to a screen, and its `--room` is set in that layout below.

   Layout  Window       Pointer  <main>       Room      Lines that fit: tally, messages
   wide    from 62rem   mouse    from 54rem   none      1, 2
   wide    from 62rem   mouse    under 54rem  8.25rem   2, 3
   wide    from 62rem   touch    from 60rem   none      1, 2
   wide    from 62rem   touch    under 60rem  10rem     2, 3
   middle  40 to 62rem  mouse    any          11.5rem   2, 4
   middle  40 to 62rem  touch    any          15.75rem  3, 5
   phone   under 40rem  any      any          11rem     2, 3

   The messages wrap beside the link, or above it on a phone. A touch screen has larger text and
   buttons, so they wrap sooner. Where no room is kept, the link's own height covers two lines. A
   test in layout/places.tests tries each row where it's tightest, so run it if a message changes. */

.scoreboard {
  grid-area: score;
  align-content: start;
  gap: 0.15rem 0.75rem;
  font-variant-numeric: tabular-nums lining-nums;
}

p { margin: 0 }

.match { grid-area: match; color: var(--muted-foreground) }
.match strong { display: block; font: 600 2.5rem/1 var(--font-heading); color: var(--cream) }
.won .match strong { color: var(--leaf) }

#settle { grid-area: settle }

.meter {
  grid-area: meter;
  position: relative;
  height: 0.6rem;
  margin-top: 1.15rem;
  border-radius: 1rem;
  background: #ffffff1c;
}

.fill { height: 100%; border-radius: inherit; background: #cfc8a8; transition: width 120ms }
.won .fill { background: var(--leaf) }

.mark {
  position: absolute;
  bottom: 100%;
  translate: -50%;
  font-size: 1.1rem;
  line-height: 1.1;
  color: #ffffff50;
  transition: color 200ms, scale 400ms cubic-bezier(0.3, 4, 0.6, 1);
}

.mark.earned { color: var(--gold); scale: 1.2 }

.tally { grid-area: tally; display: flex; flex-wrap: wrap; align-items: center; gap: 0 0.9rem }
.tally button { margin-inline-start: auto }
.count i { display: inline-block; width: 0.7em; height: 0.7em; margin-inline-end: 0.4em }

.verdict {
  grid-area: verdict;
  display: flex;
  align-items: center;
  justify-content: space-between;
  gap: 0.75rem;
  min-height: 2.25rem;
  line-height: 1.25;
  color: var(--muted-foreground);
}

/* The verdict is as high as its link, even while there's none. */
@media (pointer: coarse) {
  .verdict { min-height: 2.75rem }
}

#settled { color: var(--leaf) }
.won #verdict { color: var(--cream); font-weight: 600 }

/* Wide. <main> is narrow here if the window is either narrow or short. */
@media (width >= 62rem) {
  .scoreboard {
    display: grid;
    grid-template:
      "match settle meter" "match tally tally" "verdict verdict verdict" / 6rem 4rem minmax(0, 1fr);
    min-height: var(--room, auto);
  }

  @media not (pointer: coarse) {
    @container (width < 54rem) { .scoreboard { --room: 8.25rem } }
  }

  @media (pointer: coarse) {
    @container (width < 60rem) { .scoreboard { --room: 10rem } }
  }
}

/* Middle. Settle goes under the match, since the meter needs its whole row. */
@media (40rem <= width < 62rem) {
  .scoreboard {
    display: grid;
    grid-template: "match meter" "settle tally" "verdict verdict" / 6rem minmax(0, 1fr);
    min-height: var(--room);
  }

  @media not (pointer: coarse) { .scoreboard { --room: 11.5rem } }
  @media (pointer: coarse) { .scoreboard { --room: 15.75rem } }

  #settle { align-self: start }
}

/* Phone. The score is above the board, so it may not even grow, or it would move the board mid-drag.
   A fourth line of messages spills out of it. */
@media (width < 40rem) {
  .scoreboard { --room: 11rem; position: relative; height: var(--room); font-size: 0.8rem }
  .match strong { display: inline; font-size: 1.75rem }
  #settle { position: absolute; inset-block-start: 0; inset-inline-end: 0; width: 3.4rem; padding: 0 }
  .mark { font-size: 0.6rem; margin-bottom: 0.1rem }
  .meter { margin-block: 0.9rem 0.25rem }
  .tally { display: grid; grid-template-columns: 1fr auto; gap: 0; line-height: 1.35 }
  .tally button { grid-area: 1 / 2 / 3 }
  .verdict { display: grid; justify-content: stretch; gap: 0.25rem; margin-top: 0.2rem; line-height: 1.15 }
  .verdict a { min-height: 1.75rem; padding-block: 0 }

  /* On the narrowest phones, smaller text keeps the match and "Settled from…" to one line each. */
  @media (width < 23rem) {
    .match strong { font-size: 1.35rem; line-height: 1.75rem }
    #settled { font-size: 0.72rem }
  }
}
