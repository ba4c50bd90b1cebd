.help { width: min(48rem, 100vw - 2rem); max-width: none }

header { display: flex; align-items: center; justify-content: space-between; gap: 1rem }
h2 { font: 600 1.4rem/1.3 var(--font-heading) }
p { font-size: 1rem }
strong { color: var(--leaf) }
