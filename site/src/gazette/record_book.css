.record-book { width: min(56rem, 100% - 2rem); max-width: none }
p { margin-block: 0.5rem; color: var(--faded) }
.record-book :global(:is(th, td):last-child) { padding-inline-end: 0.75rem }
