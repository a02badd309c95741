.outcome { display: grid; gap: 0.2rem; padding: 0.9rem; border-radius: var(--radius); background: var(--card); text-align: center }
h2 { font: 700 1.6rem / 1.15 var(--font-heading) }
.final-total { color: var(--caught); font: 700 3rem / 1.1 var(--font-heading); font-variant-numeric: lining-nums }
strong { color: var(--caught) }
.best { font-size: 0.9rem }

.outcome.won {
  background: radial-gradient(circle at top, #7a5a1c, var(--card) 75%);
  box-shadow: 0 0 0 2px var(--caught), 0 0 1.5rem rgb(255 214 92 / 0.4);
}

.cup { color: var(--caught); font-size: 2.5rem; line-height: 1 }
