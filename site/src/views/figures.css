.best { font-size: 0.9rem }

.candles { display: block; height: 1.4em }
.wax { fill: var(--foreground) }
.snuffed .wax { fill: #5d5890 }
.flame { fill: #ffb347; filter: drop-shadow(0 0 2px var(--caught)) }
.smoke { fill: none; stroke: var(--input); stroke-linecap: round }

@media (forced-colors: active) {
  .wax, .flame { fill: CanvasText; filter: none }
  .snuffed .wax { fill: GrayText }
  .smoke { stroke: GrayText }
}
