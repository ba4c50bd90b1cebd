header {
  grid-area: brief;
  display: flex;
  flex-wrap: wrap;
  align-items: baseline;
  gap: 0 0.6rem;
}

h2 { margin: 0; font: 600 1.4rem/1.3 var(--font-heading); color: var(--cream); overflow-wrap: anywhere }
#par { color: var(--muted-foreground) }
p { flex-basis: 100%; margin: 0; font-size: 1rem; color: var(--leaf) }
