.slider { display: flex; flex-wrap: wrap; align-items: center; gap: 0.75rem 1rem; padding: 0.9rem 1.25rem; background: var(--card) }
input[type=range] { flex: 1 1 9rem; width: auto; height: 2rem }
.hour { min-width: 4.5rem; font-variant-numeric: tabular-nums }
label { margin-left: auto }
