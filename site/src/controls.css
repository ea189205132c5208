.controls { display: grid; grid-template-columns: minmax(0, 1fr) max(170px, 36%); gap: 12px }
.sides { display: flex; gap: 12px }
.replay { display: flex; flex: 1; gap: 14px; align-items: center }
.replay input { flex: 1; width: 0; min-width: 60px }

.side {
  flex: 0 1 auto;
  height: 60px;
  padding: 0 16px;
  border-radius: 14px;
  line-height: 1.1;
  white-space: normal;
}

/* Its words have no say in its size, so they wrap, and grow only as far as two lines will fit. */
.big {
  height: 60px;
  padding: 0 10px;
  border: 0;
  border-radius: 14px;
  background: var(--signal);
  color: #14110a;
  font: italic 800 min(1.35rem, 24px) / 1 var(--racing);
  white-space: normal;
  text-transform: uppercase;
  touch-action: manipulation;
  user-select: none;
}

.big:focus-visible { outline: 2px solid var(--ink); outline-offset: 2px }
.big:active { scale: none; filter: brightness(0.8) }
.big.go { background: var(--ink) }
.big.go[aria-disabled=false] { font-size: 2rem }
.big.go[aria-disabled=true] { background: var(--edge); color: var(--ink) }
.big.go.is-waiting { opacity: 1; color: var(--practice); font-size: 1rem }

.settings { display: flex; flex-wrap: wrap; gap: 8px 18px; align-items: center; font-size: 0.9rem }
.settings select { width: auto }
.settings label { margin: 0 }

/* The other controls stay in one row with the big button, since beside the board the box stays put
   as the page scrolls, and in a short window a second row would be out of reach. */
@media (max-width: 1100px) {
  .controls, .sides, .replay { column-gap: 8px }
  .side { padding-inline: 10px }
}

/* A phone has no room for that, so they go under it. */
@media (max-width: 460px), (max-width: 22rem) {
  .controls { grid-template-columns: minmax(0, 1fr) }
  .sides { order: 1 }
  .side { height: 44px }
  .sides > .side { flex-grow: 1 }
  .replay { flex-basis: 100% }

  /* A stop has to end with at least as much in view as the next one needs, or that would scroll. */
  .sides:has(.replay) { flex-wrap: wrap }
  .sides:empty { display: none }
  .controls:has(.sides:empty) { scroll-margin-bottom: 4rem }
}

@media (forced-colors: active) {
  .big { border: 2px solid }
}
