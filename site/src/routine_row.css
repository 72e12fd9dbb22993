.routine-case { --gap: 0.4rem; margin: 0; padding-block: 0.75rem; border-top: 1px solid var(--border) }
.heading { display: flex; flex-wrap: wrap; align-items: baseline; justify-content: space-between; gap: 0 1rem }
.heading label { flex: 1 1 12rem; min-width: 0; font-weight: 600 }
.follows button[aria-expanded="true"] { border-color: var(--primary); color: var(--primary-text) }
.to-be-decided { padding-top: 1rem; border-top: 1px solid var(--border) }
