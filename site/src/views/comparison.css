figure, ul, h3 { margin: 0; padding: 0 }
figure { font-size: 0.875rem; font-variant-numeric: tabular-nums }

figcaption, li, .axis {
  display: grid;
  grid-template-columns: 4.8rem minmax(0, 1fr) 3.2rem 2.7rem;
  gap: 0.35rem;
  align-items: center;
  margin: 0;
  text-align: right;
}

figcaption, .axis { color: var(--muted-foreground); font-size: 0.75rem }
h3 { grid-column: span 2; color: var(--foreground) }
h3, li > :first-child { text-align: left }
li { height: 1.6rem }

.track { position: relative; height: 0.9rem; border-radius: 0.2rem; background: var(--muted) }
.bar { height: 100%; border-radius: inherit; background: #8078cf }
.dot { position: absolute; top: 50%; width: 0.55rem; height: 0.55rem; border-radius: 50%; translate: -50% -50% }
.dot { background: var(--caught); box-shadow: 0 0 0 1px var(--background) }
.all-missed { color: var(--missed) }

.axis div { grid-column: 2; position: relative; height: 1lh }
.axis div span { position: absolute; translate: -50% }

/* Forced colors wipe out any background that isn't one of the system's. */
@media (forced-colors: active) {
  .track { height: 1.25rem; outline: 1px solid GrayText }
  .bar { background: Highlight }
  .dot { background: CanvasText; outline: 1px solid Canvas }

  /* Staggered dots hide neither a short bar nor each other. */
  .dot:nth-child(even) { top: 25% }
  .dot:nth-child(odd) { top: 75% }
}
