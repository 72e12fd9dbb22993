.docket { display: grid; gap: 0.75rem; margin: 0; padding: 0; list-style: none }

.docket > li {
  position: relative;
  display: grid;
  grid-template-columns: minmax(0, 1fr) 15rem;
  align-items: center;
  gap: 0.75rem 2rem;
}

.docket > li:hover { border-color: var(--primary) }
.docket > li > div { display: grid; justify-items: start; gap: 0.35rem }
.docket h2 { font-size: 1.15rem }
.docket h2 a { color: inherit; text-decoration: none }

/* The title's link covers its whole card. */
.docket h2 a::after { content: ""; position: absolute; inset: 0 }

@media (width < 48rem) {
  .docket > li { grid-template-columns: minmax(0, 1fr) }
}

.pointer { --gap: 0.4rem; margin-top: 0.25rem }
.pointer .badge { max-width: 100%; white-space: normal }
