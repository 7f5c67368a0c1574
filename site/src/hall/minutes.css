h3 { margin-top: 0.7rem; font-size: 1.1rem; font-weight: 700 }

ul { padding: 0; list-style: none }
li { display: flex; flex-wrap: wrap; align-items: baseline; gap: 0 0.75rem; margin: 0; padding: 0.3rem 0; border-bottom: 1px dotted var(--rule) }
li > :first-child::first-letter { text-transform: uppercase }
.measurement span { flex: 1 }
.measurement small { color: var(--faded); font-style: italic }
.accepted b { width: 100%; color: #2f5f8a }
.eases { color: var(--green) }
.backfires { color: var(--red) }
