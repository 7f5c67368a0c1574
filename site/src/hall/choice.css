.choice { display: grid; gap: 0.4rem; line-height: 1.3 }

.kinds { display: grid; grid-template-columns: 1fr 1fr; gap: 0.5rem }
.kinds button { justify-content: center; padding: 0.5rem; border: 1.5px solid var(--rule); border-radius: 8px; background: #fffaee; text-align: center }
.kinds button:hover { border-color: var(--ink) }
.kinds button[aria-pressed="true"] { border-color: var(--ink); color: var(--paper); background: var(--ink); font-weight: 700 }

ul { display: flex; flex-wrap: wrap; gap: 0.25rem; padding: 0; list-style: none }
li { margin: 0; padding: 0.05rem 0.4rem; border-radius: 4px; background: #fbcb3266; font-size: 0.9rem }
.sly { color: #2f5f8a; background: #e8f3fa }
.terms { color: var(--faded); font-size: 0.9rem; font-style: italic }
