.crews { display: flex; gap: 8px; max-width: 100%; padding: 3px; overflow-x: auto }

.crews button {
  display: grid;
  flex: none;
  grid-template-columns: 1fr;
  gap: 1px;
  min-width: 118px;
  padding: 5px 12px 5px 10px;
  border: 1px solid var(--edge);
  border-left: 5px solid var(--livery);
  border-radius: 8px;
  text-align: start;
}

.crews button:hover { background: var(--panel) }

.crews button[aria-pressed=true] {
  border-color: var(--livery);
  background: color-mix(in srgb, var(--livery) 22%, var(--night));
  color: var(--ink);
}

.crew-name { font: italic 700 0.95rem / 1.2 var(--racing) }

.standing {
  display: flex;
  gap: 10px;
  align-items: center;
  justify-content: space-between;
  color: var(--faint);
  font-size: 0.8rem;
}

/* A first best time comes during a stop, and a wider list could wrap and move the big button. */
.best { width: 4.5ch; text-align: end }

.stars, .star { display: inline-flex }
.star { color: #6a7383 }
.star :global(svg) { width: 1.05em; height: 1.05em }
.star.is-won { color: var(--signal) }
.star.is-won :global(svg) { fill: currentColor }

.crew-card { gap: 10px; font-size: 0.9rem }
ul { margin: 0; padding: 0; list-style: none }
li { margin: 0 }
.goals li { display: flex; gap: 8px; align-items: center; color: var(--faint); line-height: 1.6 }
.goals li.is-won { color: var(--ink) }

.notebook { display: grid; grid-template-columns: repeat(3, 1fr); gap: 20px }
.notebook h4 { margin: 0; color: var(--faint); font-size: 0.8rem }
.notebook li { display: flow-root; margin-top: 3px }
.notebook b { float: right; font-variant-numeric: tabular-nums }
.notebook i { display: block; height: 3px; border-radius: 2px; background: var(--livery) }

@media (forced-colors: active) {
  .notebook i { background: CanvasText }
}
