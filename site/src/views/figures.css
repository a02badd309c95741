.figures { display: flex; justify-content: space-between; gap: 0.75rem; margin: 0 }
.figures dt { color: var(--muted-foreground); font-size: 0.75rem; line-height: 1.2 }
.figures dd { margin: 0; font: 700 1.15rem / 1.4 var(--font-heading); font-variant-numeric: lining-nums tabular-nums }
.figures > :last-child { text-align: right }
.score dd { color: var(--caught); font-size: 1.6rem; line-height: 1.1 }
.standing dd { font-size: 1.05rem; white-space: nowrap }
.standing { gap: 0.25rem; padding: 0.5rem 0.6rem; border-radius: var(--radius); background: var(--card) }

/* A dare's figure shares the row, so that it pushes nothing off a phone's first screen. */
.standing:has(#target) { flex-wrap: wrap }
.standing:has(#target) dd { font-size: 0.9rem; line-height: 1.47rem }

.best { font-size: 0.9rem }

.candles { display: block; height: 1.4em }
.wax { fill: var(--foreground) }
.snuffed .wax { fill: #5d5890 }
.flame { fill: #ffb347; filter: drop-shadow(0 0 2px var(--caught)) }
.smoke { fill: none; stroke: var(--input); stroke-linecap: round }

@media (max-width: 40rem), (orientation: portrait) {
  .standing { padding-block: 0.3rem }
}

@media (forced-colors: active) {
  .wax, .flame { fill: CanvasText; filter: none }
  .snuffed .wax { fill: GrayText }
  .smoke { stroke: GrayText }
}
