canvas {
  grid-area: garden;
  background: radial-gradient(circle at 42% 34%, #1f3a2c, #0a130e 78%);
  box-shadow: inset 0 0 0 1px #ffffff14;
}

.bare { grid-area: garden; place-self: center; padding: 1rem; color: var(--muted-foreground) }

.growth {
  grid-area: garden;
  align-self: end;
  display: flex;
  align-items: end;
  justify-content: space-between;
  padding: 0.6rem;
}

label {
  gap: 0;
  padding: 0.3rem 0.6rem 0.1rem;
  border-radius: 10px;
  background: #0a130ec0;
  color: var(--muted-foreground);
  font-size: 0.8rem;
}

input { width: 7rem; margin: 0 }

@media (width < 40rem) {
  .growth { grid-area: growth; align-items: center; gap: 0.75rem; padding: 0 }
  label { flex: 1; background: none }
  input { width: 100% }
}
