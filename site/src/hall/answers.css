.answers { display: grid; grid-template-columns: 1fr 2.5fr 1.15fr; align-items: start; gap: 1rem }
.answers > div { display: grid; gap: 0.4rem }
h2 small { color: var(--faded); font-size: inherit; font-style: italic; font-weight: 400; letter-spacing: 0; text-transform: none }

.answer { display: flex; justify-content: start; align-items: center; gap: 0.5rem; padding: 0.45rem 0.7rem; border: 1.5px solid var(--rule); border-radius: 8px; background: #fffaee; line-height: 1.25; text-align: start; white-space: normal }
.answer:hover { border-color: var(--ink) }
.answer small { color: #2f5f8a; font-style: italic; white-space: nowrap }
.backfire { display: block; color: var(--red); font-size: 0.875rem }
.stretch { padding-block: 0.9rem; border-color: #a47b0b; background: var(--tape); font-weight: 700 }
.enough { display: block; border-color: #a47b0b; background: #fdeeb3 }
.enough span { white-space: nowrap }
.earns { color: var(--green); font-weight: 700 }
.sly { border-color: #a9c8e0; background: #e8f3fa }

.closed { color: var(--faded); font-style: italic; line-height: 1.3 }

@media (width < 40rem) {
  .answers { grid-template-columns: 1fr; gap: 0.7rem }
  .stretch { padding-block: 0.6rem }
}
