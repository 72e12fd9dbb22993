.facts, .facts ul { display: grid; gap: 0.4rem }
.facts ul { margin: 0; padding: 0; list-style: none }
.facts li { display: flex; gap: 0.5rem }
.side-icon { flex: none; margin-top: 0.2em; color: var(--side) }
