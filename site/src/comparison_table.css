.factor { display: flex; gap: 0.5rem }
.meaning.favorable, .meaning.unfavorable { color: var(--side) }
.comparison :global(tr:has(.sets-apart)) { --row-background: color-mix(in srgb, orange 10%, var(--card)) }
