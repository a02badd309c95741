@import "stet/look";

@palette { color: #f0b840 }

/* The page is always dark, whatever the device prefers. */
:root:has(.dark) {
  --background: #14132b;
  --foreground: #fcf1d8;
  --card: #1e1c3d;
  --popover: #1e1c3d;
  --muted: #28254d;
  --muted-foreground: #b9b3d6;
  --accent: #322e5e;
  --secondary: #2e2a58;
  --input: #7d77b8;
  --primary-text: #ffd65c;
  --selected: #322e5e;
  --ring: #ffd65c;
  --border: #37335f;
  --caught: #ffd65c;
  --missed: #ff8f9c;
  --font-heading: "Iowan Old Style", "Palatino Linotype", Palatino, Georgia, serif;
  --font-size: 1rem;
  --radius: 0.7rem;
}

/* The rules decide what's inside a polygon in the same way. */
polygon { fill-rule: evenodd }

/* The house fills the window, with a panel beside it. */
main { display: grid; grid-template-columns: minmax(0, 1fr) 22rem }
.stage { display: grid; grid-template: minmax(0, 1fr) / minmax(0, 1fr); height: 100dvh }
.panel { display: flex; flex-direction: column; gap: 1.25rem; padding: 1.5rem }
.panel :is(h1, h2, h3, p, ol) { margin: 0 }
.panel dialog p { margin: 0.5rem 0 1.25rem }

/* The sky runs out to the edges of a zoomable frame, whose buttons keep off the furniture. */
.zoomable-frame .house { overflow: visible }
.stage div:has(> [aria-label="Zoom in"]) { inset: 0.5rem 0.5rem auto auto }

h1 { font-size: 1.6rem; line-height: 1.05 }
.panel:has(.invitation) h1 { font-size: 3.2rem }
h3 { font: 600 1rem var(--font-sans) }
.eyebrow { color: var(--caught); font-size: 0.8rem; letter-spacing: 0.12em; line-height: 2.25rem; text-transform: uppercase }
.lead { font: italic 1.3rem / 1.35 var(--font-heading) }
.readout { font-family: var(--font-heading); font-size: 2.6rem; font-variant-numeric: lining-nums tabular-nums; line-height: 1.1 }
.verdict .readout { font-size: 2.1rem }
.headline { display: flex; align-items: start; justify-content: space-between; gap: 0.75rem }
.vigil { align-items: center }
.vigil .readout { flex: 1; font-size: 2rem; white-space: nowrap }
.result strong, .reached { color: var(--caught) }
.result.failed strong { color: var(--missed) }
.reached { font-size: 0.8rem }
.invitation button { flex: 1 }
.notice { padding-left: 0.6rem; border-left: 3px solid var(--missed); font-size: 0.9rem; line-height: 1.3 }
.choice > button { width: 100% }
[role=tabpanel] { padding-top: 0.9rem }
.link { overflow-wrap: anywhere }
.extras { justify-content: space-evenly }
.choice { --gap: 0.5rem }
.floating { position: sticky; bottom: 0.75rem; background: var(--background); box-shadow: 0 0 0.5rem 1rem var(--background) }
.grand { height: 3.25rem; font-size: 1.1rem; font-weight: 600 }
.touch-hint { font-size: 0.875rem; line-height: 1.3; text-align: center; text-wrap: balance }
.segmented { display: flex; width: 100% }
.segmented button { flex: 1 }

.steps { display: grid; gap: 0.75rem; padding-left: 1.25rem; color: var(--muted-foreground) }
.steps strong { color: var(--foreground) }
.steps ::marker { color: var(--caught); font-weight: 600 }

.news { min-height: 3lh; font: italic 1.15rem / 1.35 var(--font-heading) }
.thumbnail { box-sizing: border-box; width: 100%; aspect-ratio: 1; padding: 0.5rem; border-radius: var(--radius) }
.trophies { display: grid; grid-template-columns: repeat(3, minmax(0, 1fr)); gap: 0.5rem }

.trophies span {
  display: grid;
  place-content: center;
  aspect-ratio: 1;
  border: 2px dashed var(--border);
  border-radius: var(--radius);
  color: #5d5890;
  font: 1.6rem var(--font-heading);
}

.patience .end { display: flex; gap: 0.3rem; color: #5d5890 }
.rung svg { color: var(--missed); fill: currentColor }

.before-and-after { display: inline-grid; vertical-align: middle; grid-template-columns: 3.75rem auto 3.75rem; align-items: center; gap: 0.2rem }
.before-and-after .thumbnail { padding: 0.3rem }
.biggest-miss { display: flex; align-items: center; gap: 0.75rem; font-size: 0.9rem; line-height: 1.3 }
.biggest-miss small { display: block; color: var(--missed); font-weight: 600 }

.ledger { grid-column: 1 / -1; width: min(100%, 68rem); margin: 0 auto; padding: 2.5rem 1rem }
.ledger h2 { font: 700 1.9rem var(--font-heading) }
.ledger > p { margin: 0.25rem 0 1.25rem }
.ledger strong { color: var(--caught) }
.ledger strong.missed { color: var(--missed) }
.ledger strong.not-begun { color: var(--muted-foreground); font-weight: 400 }

@media (forced-colors: active) {
  progress { appearance: none; outline: 1px solid GrayText }
  progress::-webkit-progress-value { background: Highlight }
  progress::-moz-progress-bar { background: Highlight }
  .rung svg { color: inherit }
}

@media (max-width: 40rem), (orientation: portrait) {
  main { grid-template-columns: minmax(0, 1fr) }
  .stage { grid-template-rows: min(86vw, 75dvh); height: auto }
  .panel { gap: 0.6rem; padding: 0.25rem 1rem 1rem }
  .panel h1 { font-size: 1.4rem }
  .panel:has(.invitation) h1 { font-size: 1.9rem }
  .lead, .news { font-size: 1.1rem }
  .news { min-height: 2lh }
  .verdict p { font-size: 0.875rem }

  /* A week's figures take the title's place. */
  .panel:has(.standing) h1 { position: absolute; clip-path: inset(50%) }
  .trophies { grid-template-columns: repeat(9, minmax(0, 1fr)); gap: 0.25rem }
  .trophies .thumbnail { padding: 0.2rem }
  .trophies span { font-size: 1.1rem }
  .floating { box-shadow: 0 0 0.25rem 0.35rem var(--background) }

  /* The controls come first, so that they're on the first screen. */
  .steps { order: 1 }
}
