.tape { display: flex; align-items: end; padding-right: 22px; user-select: none }
.case { flex: none; width: 64px }

.track {
  position: relative;
  flex: 1;
  height: 64px;
  outline: none;
  cursor: grab;
  touch-action: none;
  background: repeating-linear-gradient(90deg, #cdbb95 0 6px, transparent 0 12px) 0 46px / 100% 2px no-repeat;
}
.track.held { cursor: grabbing }

.strip {
  position: absolute;
  bottom: 2px;
  height: 30px;
  border-block: 1.5px solid #a47b0b;
  background: linear-gradient(#ffe070, var(--tape));
  box-shadow: 0 2px 3px #0003;
}
.track:not(.held) .strip { transition: width 0.12s }

.ticks { position: absolute; inset: 0 0 auto; height: 6px; background-image: linear-gradient(90deg, var(--ink) 1px, transparent 0) }
.mark { position: absolute; top: 0; padding-top: 11px; translate: -50%; font-size: 0.8rem; font-weight: 700; line-height: 1.2 }
.mark::before { content: ""; position: absolute; top: 0; left: 50%; height: 11px; border-left: 1.5px solid }

.hook {
  position: absolute;
  top: -6px;
  right: -19px;
  display: grid;
  place-items: center;
  width: 38px;
  height: 38px;
  border-radius: 50%;
  color: var(--paper);
  background: var(--ink);
  box-shadow: 0 2px 4px #0005;
}
.track:focus-visible .hook { outline: 3px solid var(--red); outline-offset: 2px }

.settling { position: absolute; bottom: -8px; height: 6px; min-width: 4px; border-radius: 3px; background: #58a86b }

/* A small record is marked right by the case, so its label has paper of its own. */
.record { position: absolute; top: 0; translate: -50%; padding-inline: 3px; border-radius: 4px; color: var(--faded); background: var(--paper); font-size: 0.8rem; font-style: italic; white-space: nowrap }
.record::after { content: ""; position: absolute; top: 100%; left: 50%; height: 42px; border-left: 1.5px solid }

@keyframes beckon { 10%, 30% { translate: 7px } 0%, 20%, 40% { translate: 0 } }

@media (prefers-reduced-motion: no-preference) {
  .track:not(:focus) .hook { animation: beckon 2.4s 1s 3 }
}

@media (width < 40rem) {
  .case { width: 44px }
  .mark { font-size: 0.65rem }
}
