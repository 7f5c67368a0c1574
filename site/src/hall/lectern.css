.lectern { display: flex; flex-direction: column; gap: 0.5rem; min-height: 14.5rem; outline: none }

.line { font-size: 1.35rem; line-height: 1.35 }
.line strong { padding: 0 0.3em; border-radius: 4px; background: var(--tape); white-space: nowrap }

footer { display: flex; flex-wrap: wrap; align-items: center; justify-content: end; gap: 0.5rem; margin-top: auto; padding-top: 0.4rem }
.hint { flex: 1 1 10rem; color: var(--faded); font-style: italic; line-height: 1.25 }
.swear { align-self: start; margin-top: 0.6rem; font-size: 1.15rem }
.gain { color: var(--green); font-weight: 700 }
.gain.loss { color: var(--red) }

/* A second row would lift plus and minus from under the pointer, so the hint gives way instead. */
@media (width >= 40rem) {
  footer { flex-wrap: nowrap }
  footer > :not(.hint) { flex: none }
}

@media (width < 40rem) {
  /* There's room for the longest line, so that the tape stays put under a finger as the number grows. */
  .line:has(strong) { min-height: 4.05em }
  .line { font-size: 1.1rem }
}
