.ribbon { display: inline-flex; align-self: center; align-items: center; gap: 0.25em; padding: 0 0.6em 0 0.4em; border-radius: 1em; color: #fff; background: #2f5f8a; font-size: 0.9rem; font-weight: 700; line-height: 1.5; white-space: nowrap }

/* This keeps its height, so that nothing jumps as the tape is pulled. */
.prospect { display: flex; align-items: center; min-height: 1.4rem; margin-block: 0.25rem -0.5rem; color: #2f5f8a; font-size: 0.9rem }
.prospect b { color: var(--red) }
