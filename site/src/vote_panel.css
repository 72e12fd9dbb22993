.choices { display: grid; grid-template-columns: 1fr 1fr; gap: 0.5rem }
.choices button { border: 1px solid var(--side); background: none; color: var(--side); font-weight: 600 }
.choices button:hover { background: color-mix(in srgb, var(--side) 12%, transparent) }
.choices button[aria-pressed="true"] { background: var(--side); color: var(--card) }
.votes li { flex-wrap: nowrap; align-items: start }
