section { grid-area: score; display: grid; gap: 0.9rem; align-content: start }

.swatch { width: 1.75rem; height: 1.75rem; min-height: 0; padding: 0; border-radius: 50% }
.swatch[aria-pressed="true"] { box-shadow: 0 0 0 2px var(--night), 0 0 0 4px var(--cream) }
