nav { grid-area: shelf; display: grid; align-content: start; gap: 2px }

a {
  position: relative;
  display: grid;
  grid-template: "picture name" "picture stars" / auto 1fr;
  align-items: center;
  column-gap: 0.6rem;
  padding: 0.2rem 0.5rem;
  border-radius: 10px;
  color: var(--muted-foreground);
  line-height: 1.15;
  text-decoration: none;
  white-space: nowrap;
}

a:hover { background: #ffffff0d }
a[aria-current] { background: #b5d96b22; color: var(--cream) }

canvas, .emblem { grid-area: picture; width: clamp(2rem, 5.4vh, 3.25rem); border-radius: 0 }
.emblem { display: grid; place-items: center; aspect-ratio: 1; font-size: 1.5rem; color: var(--leaf) }
small { grid-area: stars; align-self: start; font-size: 0.75rem }
.name { grid-area: name; align-self: end }
.stars { grid-area: stars; align-self: start; font-size: 0.75rem; color: #ffffff30 }
.lit { color: var(--gold) }

@media (width < 62rem) {
  nav { grid-auto-flow: column; overflow-x: auto; scrollbar-width: thin }
}
