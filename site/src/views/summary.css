.outcome { display: grid; gap: 0.2rem; padding: 0.9rem; border-radius: var(--radius); background: var(--card); text-align: center }
h2 { font: 700 1.6rem / 1.15 var(--font-heading) }
.final-total { color: var(--caught); font: 700 3rem / 1.1 var(--font-heading); font-variant-numeric: lining-nums }

/* A dare's verdict goes beside the total, so that it pushes nothing off a phone's first screen. */
.reckoning { display: flex; align-items: center; justify-content: center; gap: 0.75rem }
.margin { max-width: 9.5rem; font-weight: 600; line-height: 1.25; text-align: left; text-wrap: balance }

strong { color: var(--caught) }

.outcome.won {
  background: radial-gradient(circle at top, #7a5a1c, var(--card) 75%);
  box-shadow: 0 0 0 2px var(--caught), 0 0 1.5rem rgb(255 214 92 / 0.4);
}

.cup { color: var(--caught); font-size: 2.5rem; line-height: 1 }

/* The cells are data_table's. */
.summary :global(:is(th, td)) { height: 1.9rem; padding: 0 0.3rem; font-size: 0.8rem }
.summary :global(:is(th, td):last-child) { padding-left: 0.9rem }
