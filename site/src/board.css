.review { display: grid; gap: 14px; padding: 0 }

.totals { display: grid; grid-template-columns: repeat(4, 1fr); gap: 10px; margin: 0 }
.totals div { padding-top: 5px; border-top: 5px solid var(--cause) }
.totals dt { color: var(--faint); font-size: 0.8rem; white-space: nowrap }
.totals dd { margin: 0; color: var(--cause); font: italic 800 1.25rem / 1.2 var(--racing) }

.board > [role=status]:empty { position: absolute }

.running-order { color: var(--signal); font-weight: 600 }

.briefing {
  display: grid;
  gap: 10px;
  margin: 0;
  padding-left: 1.3em;
  color: #cdd3dc;
  line-height: 1.45;
}

.briefing strong { color: var(--ink) }
.poised { color: var(--signal) }

.key {
  display: flex;
  flex-wrap: wrap;
  gap: 4px 20px;
  margin: 0;
  padding: 0;
  color: var(--faint);
  font-size: 0.85rem;
  list-style: none;
}

.key li { display: flex; gap: 7px; align-items: center; margin: 0 }
.key i { width: 22px }
.key .reacting { height: 3px; background: var(--reacting) }
.key .working { height: 14px; background: var(--working) }
.key .fumbling { height: 8px; background: var(--fumble) }

.verdict { display: flex; gap: 16px; align-items: center }
.final-time { font: italic 800 3.4rem / 1 var(--racing); letter-spacing: -0.03em }
.is-under .final-time, .is-under h2 { color: var(--clear) }
.advice { color: var(--faint); font-size: 0.9rem; line-height: 1.35 }

.verdict + .advice { padding-top: 6px }
.verdict:has(.comparison) { flex-wrap: wrap; row-gap: 6px }
.comparison { display: flex; flex: 1; flex-wrap: wrap; gap: 4px 24px; margin: 0 }
.comparison dt, .comparison dd { margin: 0; color: var(--faint); font-size: 0.85rem; white-space: nowrap }
.comparison b { color: var(--ink); font: italic 800 1.25rem / 1.2 var(--racing) }
.comparison .is-beaten { color: var(--clear) }
.no-prize { color: var(--practice); font-size: 0.85rem; line-height: 1.35 }

.waits { display: grid; gap: 9px; margin: 0; padding: 0; list-style: none }
.waits li { display: grid; grid-template-columns: 3.4rem 1fr; margin: 0; font-size: 0.9rem }
.waits p { color: var(--faint); line-height: 1.35 }

.waits button {
  color: var(--ink);
  font-weight: 600;
  text-decoration: underline dotted var(--faint);
}

.lost { font-weight: 700; font-variant-numeric: tabular-nums }
