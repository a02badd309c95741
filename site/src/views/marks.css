.mark { color: var(--caught) }
.mark.missed { color: var(--missed) }
.mark.not-begun { color: var(--muted-foreground) }
.frame { fill: none; stroke: currentColor; stroke-width: 3 }
.missed .frame { stroke-dasharray: 9 6 }
.not-begun .frame { stroke-width: 1.5 }
.tag { fill: currentColor; stroke: #231c33; stroke-width: 2 }
text { fill: #231c33; font-size: 15px; font-weight: 700; text-anchor: middle }
.not-begun text { font-size: 12px; font-weight: 400 }
