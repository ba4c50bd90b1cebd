.help { width: min(48rem, 100vw - 2rem); max-width: none }

header { display: flex; align-items: center; justify-content: space-between; gap: 1rem }
p { font-size: 1rem }
strong { color: var(--leaf) }

.stages { display: grid; grid-template-columns: repeat(3, minmax(0, 1fr)); gap: 0.5rem }
figure { margin: 0; text-align: center }
canvas { background: var(--night) }
