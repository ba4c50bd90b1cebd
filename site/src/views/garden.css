canvas {
  grid-area: garden;
  background: radial-gradient(circle at 42% 34%, #1f3a2c, #0a130e 78%);
  box-shadow: inset 0 0 0 1px #ffffff14;
}

.bare { grid-area: garden; place-self: center; padding: 1rem; color: var(--muted-foreground) }

.growth {
  grid-area: growth;
  display: flex;
  align-items: center;
  justify-content: space-between;
  gap: 0.75rem;
}

label {
  display: flex;
  align-items: center;
  gap: 0.6rem;
  color: var(--muted-foreground);
  font-size: 0.8rem;
  white-space: nowrap;
}

.track { width: 7rem; margin: 0 }

@media (width < 40rem) {
  label { flex: 1; display: grid; gap: 0 }
  .track { width: 100% }
}
