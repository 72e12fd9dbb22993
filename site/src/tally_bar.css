.tally { display: grid; gap: 0.35rem; width: 100% }
.tally p { display: flex; justify-content: space-between; font-size: 0.9em; font-weight: 600 }
.tally p span { color: var(--side) }

.bar { position: relative; display: flex; height: 0.6rem; border-radius: 2px; background: var(--muted) }
.bar span { background: var(--side); print-color-adjust: exact }
