.closing-dialog { width: 44rem }
.closing-dialog form { grid-template-columns: minmax(0, 1fr); gap: 0.9rem; max-width: none }
.closing-dialog p { max-width: none; margin: 0 }

/* The buttons stay in view, however many decisions there are to scroll through. */
.closing-dialog { padding-bottom: 0 }
.closing-dialog footer { position: sticky; bottom: 0; z-index: 2; padding-bottom: 1.25rem; background: var(--popover) }
.closing-dialog :global(.form-error) { margin-bottom: 1.25rem }
.changed { flex-basis: 100%; align-items: center; justify-content: space-between }
.changed ul { max-height: 25dvh; overflow-y: auto; margin: 0; padding: 0; list-style: none }
.changed li { margin: 0 }
