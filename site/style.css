@import "stet/look";

@palette { color: #b5d96b }

/* This sheet lays out the page. Each view's own styles are beside it, in src/views. */
:root {
  --font-heading: "Iowan Old Style", "Palatino Linotype", Palatino, Georgia, "Liberation Serif", serif;
  --panel-radius: 16px;
  --night: #111b15;
  --cream: #f6f0dc;
  --gold: #ffd35c;
  --leaf: #b5d96b;
}

:root, body, .page { background: var(--night) }

h2 { font: 600 1.4rem/1.3 var(--font-heading); color: var(--cream) }
dialog { background: #19271e }

button:not(.primary, .ghost, .plain) { background: #26382c }
button:not(.primary, .plain):enabled:hover { background: #31483a }
button[aria-pressed="true"]:not(.primary, .plain):enabled { background: var(--cream); color: var(--night) }

canvas {
  display: block;
  width: 100%;
  aspect-ratio: 1;
  border-radius: var(--panel-radius);
}

/* The two squares are as large as they can be with their controls still in the window. */
.page {
  --square: max(25rem, 100dvh - 18rem);
  display: grid;
  grid-template: "masthead masthead" "shelf main" / 11rem minmax(0, 1fr);
  gap: 0.75rem 1.25rem;
  max-width: calc(2 * var(--square) + 16rem);
  margin-inline: auto;
  padding: 0.75rem 1.25rem;
}

.masthead { grid-area: masthead; display: flex; align-items: center; gap: 0.5rem }
.masthead h1 { flex: 1; margin: 0; font-size: 1.65rem; font-weight: 600; color: var(--cream) }
.masthead em { font-weight: 400; color: var(--leaf) }

main {
  grid-area: main;
  display: grid;
  grid-template:
    "brief brief" "board garden" "tools growth" "tools score" 1fr / minmax(0, 1fr) minmax(0, 1fr);
  align-content: start;
  gap: 0.75rem 1.25rem;
  container-type: inline-size;
}

/* A touch screen's controls are taller. */
@media (width >= 62rem) and (pointer: coarse) {
  .page { --square: max(25rem, 100dvh - 20rem) }
  .page, main { row-gap: 0.5rem }
}

@media (width < 62rem) {
  .page { grid-template: "masthead" "shelf" "main" / minmax(0, 1fr) }
}

/* On a phone the garden goes above the board, where a dragging hand doesn't hide it. */
@media (width < 40rem) {
  :root { --panel-radius: 12px }
  .page { gap: 0.3rem; padding: 0.25rem 0.75rem 1.5rem }
  .masthead { gap: 0.25rem }
  .masthead h1 { font-size: 1.1rem }
  .caption { position: absolute; width: 1px; overflow: hidden; clip-path: inset(50%) }

  main {
    grid-template-areas: "brief brief" "garden score" "board board" "tools tools" "growth growth";
    gap: 0.4rem 0.75rem;
  }
}
