.routine-case { --gap: 0.4rem; margin: 0; padding-block: 0.75rem; border-top: 1px solid var(--border) }
.heading { display: flex; flex-wrap: wrap; align-items: center; justify-content: space-between; gap: 0 1rem }
.heading label { flex: 1 1 12rem; min-width: 0; font-weight: 600 }
.follows button[aria-expanded="true"] { border-color: var(--primary); color: var(--primary-text) }

/* These scroll, so that the comparison which one of them opens is in sight. */
.rest { flex-basis: 100%; max-height: 8.5rem; overflow-y: auto; padding: 0.25rem }

/* An open comparison is set in, so that it isn't taken for another case. */
.opened { --gap: 0.4rem; margin-top: 0.4rem; padding-inline-start: 1rem; border-inline-start: 3px solid var(--border) }
.opened :global(.earlier) { padding-top: 0; border-top: 0 }
