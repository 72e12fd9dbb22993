.remarks { display: grid; gap: 1rem; margin: 0; padding: 0; list-style: none }
.remarks li { display: grid; grid-template-columns: auto minmax(0, 1fr); gap: 0.75rem; margin: 0 }
.remarks p { margin: 0.15rem 0 0 }

/* What the app noted looks different from what a person wrote. */
.event { color: var(--muted-foreground); font-style: italic }

form { max-width: none }
