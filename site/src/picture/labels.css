text { font-family: var(--font-sans); text-anchor: middle }

.gauge path { fill: none }
.edge { stroke: var(--ink); stroke-width: 10 }
.gauge-body { stroke: var(--tape); stroke-width: 7.5 }
.ticks { stroke: var(--ink); stroke-width: 7.5 }
.gauge rect { fill: var(--tape); stroke: var(--ink); stroke-width: 1.5 }
.gauge text { fill: var(--ink); font-size: 17px; font-weight: 700 }

.note { fill: var(--ink); font-size: 17px; font-style: italic }
.note.light { fill: #d8f1ec }
.pointer { fill: #c8372d }

.scale-bar path { fill: none; stroke: var(--paper); stroke-width: 2 }
.scale-bar text { fill: var(--paper); font-size: 15px; text-anchor: start }

/* The picture shrinks on a phone, and its words mustn't shrink with it. tags.stet leaves room for this. */
@media (width < 40rem) {
  .lettering { scale: 1.5 }
}
