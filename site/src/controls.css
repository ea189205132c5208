.controls { display: flex; flex-wrap: wrap; gap: 12px }
.replay { display: flex; flex: 2 1 300px; gap: 14px; align-items: center }
.replay input { flex: 1; min-width: 0 }
.side { flex: none; height: 60px; padding-inline: 16px; border-radius: 14px }

.big {
  flex: 1 1 200px;
  height: 60px;
  border: 0;
  border-radius: 14px;
  background: var(--signal);
  color: #14110a;
  font: italic 800 1.35rem / 1 var(--racing);
  text-transform: uppercase;
  touch-action: manipulation;
  user-select: none;
}

.big:focus-visible { outline: 2px solid var(--ink); outline-offset: 2px }
.big:active { transform: translateY(2px) }
.big.go { background: var(--ink); font-size: 2rem }

.settings { display: flex; flex-wrap: wrap; gap: 8px 18px; align-items: center; font-size: 0.9rem }
.settings select { width: auto }
.settings label { margin: 0 }
.big.go[aria-disabled=true] { background: var(--edge); color: var(--ink); font-size: 1.35rem }

/* These words have to fit where "Go!" does, or the button would move just as it's needed. */
.big.go.is-waiting { opacity: 1; color: var(--practice); font-size: 1rem }

/* A phone has no room for the coach's button beside "Go!", so it gets a row of its own. */
@media (max-width: 460px) {
  .hand-over { flex-basis: 100%; height: 44px }
}

/* Beside the board the box stays put as the page scrolls, so in a short window a second row of
   controls would be out of reach. */
@media (min-width: 901px) and (max-height: 620px) {
  .controls { flex-wrap: nowrap; gap: 8px; min-width: 0 }
  .side { padding-inline: 10px }
  .big { min-width: 0 }
  .replay { gap: 8px; min-width: 0 }
  .replay ~ .big { flex: 1 0 auto; padding-inline: 10px; font-size: 1.1rem }
}
