.crowd { position: relative; background: linear-gradient(#5b3820, #b07a3c) }
svg { display: block; width: 100%; height: auto }

.onlooker { fill: #22160f; transition: translate 0.25s }
.arms { fill: none; stroke: #22160f; stroke-width: 6; stroke-linecap: round; stroke-linejoin: round; translate: 0 40px; transition: translate 0.25s }
.cheering { translate: 0 -12px; animation: bob 0.5s 6 alternate ease-in-out }
.cheering .arms { translate: 0 0 }

/* This stays off the picture, where it could cover a tag. */
.noise { position: absolute; right: 0; bottom: 0; padding-inline: 0.6rem; border-radius: 6px 0 0; color: var(--paper); background: #22160fd9; font-style: italic }

@keyframes bob { to { transform: translateY(-5px) } }

@media (prefers-reduced-motion: reduce) {
  .cheering { animation: none }
}

@media (width < 40rem) {
  .noise { font-size: 0.75rem }
}
