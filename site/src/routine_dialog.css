.routine { display: grid; grid-template-columns: minmax(0, 1fr); margin: 0; padding: 0; list-style: none }
.totals { flex-basis: 100%; --gap: 0.25rem 1.5rem; padding-top: 0.75rem; border-top: 1px solid var(--border) }
.totals strong { color: var(--side) }
