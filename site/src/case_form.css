.case-form { max-width: none }

.ticks { display: grid; gap: 0.25rem }
.ticks h2 { margin-bottom: 0.35rem }

.ticks label {
  display: flex;
  align-items: start;
  gap: 0.6rem;
  margin-inline: -0.5rem;
  padding: 0.45rem 0.5rem;
  border-radius: var(--radius);
  cursor: pointer;
}

.ticks label:hover { background: var(--muted) }
.ticks label:has(:checked) { background: color-mix(in srgb, var(--side) 11%, transparent) }
.ticks input { flex: none; margin-top: 0.15rem; accent-color: var(--side) }
.ticks small { display: block; color: var(--muted-foreground); font-weight: normal }

/* Stet's message about two edits that clash can't quote a list of ticks, so this is shown with it. */
.ticks .saved-ticks { display: none }
.ticks:has(:global(.field-error)) .saved-ticks { display: block; color: inherit; font-weight: 600 }

[aria-busy="true"] { opacity: 0.6 }
