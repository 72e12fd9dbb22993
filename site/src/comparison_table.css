.factor { display: flex; gap: 0.5rem; overflow-wrap: anywhere }
.meaning.favorable, .meaning.unfavorable { color: var(--side) }
.comparison :global(tr:has(.sets-apart)) { --row-background: color-mix(in srgb, orange 10%, var(--card)) }

@media (width < 30rem) {
  .comparison :global(:is(th, td)) { min-width: 0; padding-inline: 0.3rem; font-size: 0.9em; white-space: normal }
}
