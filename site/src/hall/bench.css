.bench { display: grid; gap: 0.6rem }
.talk { display: grid; gap: 0.6rem }
.talk:empty { margin-top: -0.6rem }

.seats { display: grid; grid-template-columns: repeat(3, 1fr) }
.seat { position: relative; display: grid; justify-items: center; gap: 0; color: var(--paper); line-height: 1.2 }
.seat:hover { background: none }
.seat small { color: var(--lamplight); font-style: italic }

.cameo { width: 5.5rem; margin-bottom: 0.25rem; overflow: hidden; border: 3px solid #7a4a28; border-radius: 50%; transition: rotate 0.2s, scale 0.2s }
.cameo :global(svg) { display: block; width: 100%; height: auto }
.seat:hover .cameo { border-color: var(--lamplight) }
.doubtful .cameo { rotate: -7deg }
.seat.objecting .cameo { border-color: var(--tape); scale: 1.06 }

.flag { position: absolute; top: 0; left: calc(50% + 1.5rem); width: 1.6rem; border-radius: 50%; color: var(--ink); background: var(--paper); font-size: 1.1rem; font-weight: 700; line-height: 1.6rem; text-align: center }
.objecting .flag { color: #fff; background: var(--red) }

.speech { position: relative; padding: 0.75rem 1rem; animation: arrive 0.25s }
.speech::before { content: ""; position: absolute; bottom: 100%; left: var(--seat); border: 9px solid transparent; border-bottom-color: var(--paper); translate: -50% }
.from-carpenter { --seat: 16.7% }
.from-cook { --seat: 50% }
.from-teacher { --seat: 83.3% }
.question { font-size: 1.1rem; line-height: 1.35 }

.concession { order: 1; padding: 0.3rem 0.8rem; border-radius: 8px; color: #d9f2cc; background: #2c6b4566 }
.lull { display: grid; gap: 0.7rem; padding: 0.9rem 1.1rem; border: 1px solid #d9c29a44; border-radius: 10px; font-size: 1.1rem; line-height: 1.4 }
.lull b { color: var(--tape) }

.notebook[open] { display: grid; gap: 0.75rem }

@keyframes arrive { from { opacity: 0; translate: 0 -6px } }

@media (width < 62rem) {
  .bench { display: contents }
  .working-out, .lull { order: 2 }
}

@media (width < 40rem) {
  .seat small { display: none }
  .seat b { font-size: 0.85rem }
  .cameo { width: 3.2rem; margin-bottom: 0 }
  .flag { left: calc(50% + 1rem) }
  .question, .lull { font-size: 1rem }
}
