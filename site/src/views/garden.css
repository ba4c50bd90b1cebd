.garden {
  grid-area: garden;
  position: relative;
  border-radius: var(--panel-radius);
  background: radial-gradient(circle at 42% 34%, #1f3a2c, #0a130e 78%);
  box-shadow: inset 0 0 0 1px #ffffff14;
}
