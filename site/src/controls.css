.controls { display: flex; flex-wrap: wrap; gap: 12px }
.replay { display: flex; flex: 2 1 300px; gap: 14px; align-items: center }
.replay input { flex: 1; min-width: 0 }
.side { flex: none; height: 60px; padding-inline: 16px; border-radius: 14px }

/* Its words have no say in its size, so they wrap, and grow only as far as two lines will fit. */
.big {
  flex: 1 1 200px;
  min-width: 0;
  height: 60px;
  padding: 0 10px;
  border: 0;
  border-radius: 14px;
  background: var(--signal);
  color: #14110a;
  font: italic 800 min(1.35rem, 24px) / 1 var(--racing);
  white-space: normal;
  text-transform: uppercase;
  touch-action: manipulation;
  user-select: none;
}

.big:focus-visible { outline: 2px solid var(--ink); outline-offset: 2px }
.big:active { scale: none; filter: brightness(0.8) }
.big.go { background: var(--ink) }
.big.go[aria-disabled=false] { font-size: 2rem }
.big.go[aria-disabled=true] { background: var(--edge); color: var(--ink) }
.big.go.is-waiting { opacity: 1; color: var(--practice); font-size: 1rem }

.settings { display: flex; flex-wrap: wrap; gap: 8px 18px; align-items: center; font-size: 0.9rem }
.settings select { width: auto }
.settings label { margin: 0 }

/* A phone has no room for the coach's button beside "Go!", so it gets a row of its own. */
@media (max-width: 460px) {
  .hand-over { flex-basis: 100%; height: 44px }
}

/* Beside the board the box stays put as the page scrolls, so in a short window a second row of
   controls would be out of reach. */
@media (min-width: 901px) and (max-height: 620px) {
  .controls { flex-wrap: nowrap; gap: 8px; min-width: 0 }
  .side { padding-inline: 10px }
  .replay { gap: 8px; min-width: 0 }
  .replay ~ .big { flex: 1 0 auto; padding-inline: 10px; font-size: 1.1rem }
}
