.routine { display: grid; grid-template-columns: minmax(0, 1fr); margin: 0; padding: 0; list-style: none }
.totals { flex-basis: 100%; --gap: 0.25rem 1.5rem }
.totals strong { color: var(--side) }
