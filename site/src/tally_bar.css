.tally { display: grid; gap: 0.35rem; width: 100% }
.tally p { display: flex; max-width: none; margin: 0; justify-content: space-between; font-size: 0.9em; font-weight: 600 }
.tally p span { color: var(--side) }

.bar { position: relative; display: flex; height: 0.6rem; border-radius: 2px; background: var(--muted) }
.bar span { background: var(--side); print-color-adjust: exact }

/* Votes to approve fill the bar from the left, and votes to refuse from the right. */
.mark { position: absolute; top: -0.25rem; bottom: -0.25rem; width: 2px; background: var(--foreground) }
.mark.to-approve { left: calc(200% / 3 - 1px) }
.mark.to-refuse { right: calc(200% / 3 - 1px) }

.mark::before {
  content: "⅔ overrules";
  position: absolute;
  bottom: 100%;
  translate: -50%;
  color: var(--muted-foreground);
  font-size: 0.75rem;
  font-style: normal;
  white-space: nowrap;
}

.bar:has(.mark) { margin-top: 1.1rem }
