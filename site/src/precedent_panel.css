.headline { display: flex; align-items: start; gap: 0.5rem; color: var(--side, inherit) }
.headline :global(svg) { flex: none; margin-top: 0.15em }

.earlier {
  display: grid;
  grid-template-columns: minmax(0, 1fr);
  gap: 0.5rem;
  padding-top: 1rem;
  border-top: 1px solid var(--border);
}

.earlier p { margin: 0 }
.earlier-heading { display: flex; align-items: start; justify-content: space-between; gap: 0.5rem }
.earlier-heading > div { display: grid; justify-items: start; gap: 0.1rem }
.earlier-heading a { font-weight: 600 }
.earlier-heading button { flex: none }
