.result { display: inline-grid; justify-items: start; gap: 0.15rem; padding-block: 0.25rem }
.note { display: block; font-weight: normal }
.stats { margin-bottom: 2rem }

@media (width < 48rem) {
  .stats dt + dd { font-size: 1.15rem }
}
