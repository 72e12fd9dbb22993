.decision { border-inline-start: 4px solid var(--side) }
.decision h2 { color: var(--side); font-family: var(--font-heading); font-size: 1.5rem }
