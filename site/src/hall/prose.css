.prose { font-size: 1.05rem; line-height: 1.55 }
i { color: var(--faded) }
b { padding: 0 0.2em; border-radius: 3px; background: #fbcb3299; white-space: nowrap }
del { color: var(--red); white-space: nowrap }
