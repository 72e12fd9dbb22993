.routine-body { display: grid; grid-template-columns: minmax(0, 1fr); gap: 0.9rem }

/* The form has no box, so that its buttons can stay in view beside the whole list. */
.routine-body > form { display: contents }

.routine { display: grid; grid-template-columns: minmax(0, 1fr); margin: 0; padding: 0; list-style: none }
.routine[inert] { opacity: 0.6 }
.totals { flex-basis: 100%; --gap: 0.25rem 1.5rem }
.totals strong { color: var(--side) }
