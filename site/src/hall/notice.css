.notice.paper { display: flex; align-items: center; justify-content: space-between; gap: 1rem; margin-bottom: 0.75rem; padding-block: 0.5rem; border-left: 6px solid var(--red); scroll-margin-block: 0.5rem }
:global(.sidelines) .notice.paper { margin-bottom: 0 }
