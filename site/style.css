@import "stet/look";

@palette { color: #b5d96b }

/* This sheet lays out the page. Each view's own styles are beside it, in src/views. */
:root {
  --font-heading: "Iowan Old Style", "Palatino Linotype", Palatino, Georgia, "Liberation Serif", serif;
  --panel-radius: 16px;
  --cream: #f6f0dc;
  --gold: #ffd35c;
  --leaf: #b5d96b;
}

:root, .page { --background: #111b15 }

canvas {
  display: block;
  width: 100%;
  aspect-ratio: 1;
  border-radius: var(--panel-radius);
}

.page {
  max-width: 70rem;
  margin-inline: auto;
  padding: 0.75rem 1.25rem;
}

.masthead h1 { margin: 0; font-size: 1.5rem; font-weight: 600; color: var(--cream) }
.masthead em { font-weight: 400; color: var(--leaf) }

main {
  display: grid;
  grid-template: "board garden" "tools score" / minmax(0, 1fr) minmax(0, 1fr);
  gap: 0.75rem 1.25rem;
}
