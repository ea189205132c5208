/* In a short window the box shrinks, to leave room for its clock and the button under it. */
.pit {
  --flag-height: 0px;
  position: relative;
  container-type: inline-size;
  width: 100%;
  max-width: max(260px, (100dvh - 100px - 2.5rem - var(--flag-height)) * 900 / 580);
  margin-inline: auto;
  overflow: hidden;
  border: 1px solid var(--edge);
  border-radius: 14px;
  background: var(--panel);
  user-select: none;
}

.pit.is-live { cursor: pointer; touch-action: none }
.pit.is-practice { --flag-height: 24px }

.practice-flag {
  display: flex;
  align-items: center;
  justify-content: space-between;
  height: var(--flag-height);
  margin: 0;
  padding-inline: 16px;
  background: var(--practice);
  color: var(--night);
  font: italic 700 min(0.9rem, 5.6cqw) / 1 var(--racing);
}

.gantry {
  display: flex;
  align-items: center;
  justify-content: space-between;
  padding: 6px 16px;
  background: #07090c;
}

.gantry p { margin: 0 }

.clock {
  min-width: 3.3em;
  color: var(--signal);
  font: italic 800 min(2.2rem, 10cqw) / 1.1 var(--racing);
  font-variant-numeric: tabular-nums;
  white-space: nowrap;
}

.clock::after { content: " s"; color: var(--faint); font-size: 1rem }

/* Only the clock sets the gantry's height, or a verdict that wraps would move the big button. */
.latest-shout {
  display: flex;
  align-items: center;
  height: 0;
  font: italic 700 min(1.05rem, 5cqw) / 1.1 var(--racing);
}

.wheel-lights {
  position: relative;
  display: flex;
  gap: 7px;
  align-items: center;
  color: var(--faint);
  font-size: 0.85rem;
  white-space: nowrap;
}

.wheel-lights i { width: 18px; height: 18px; border-radius: 50%; background: #3b171d }
.wheel-lights i.is-lit { background: var(--signal); box-shadow: 0 0 10px var(--signal) }
.wheel-lights.is-clear i { background: var(--clear); box-shadow: 0 0 14px var(--clear) }

/* The count in words is only for a screen reader, unless there's room for it beside the verdict.
   That takes a window that's no phone's, and a box that's wide for the size of the text. */
.tight-count { position: absolute; margin-right: 4px; clip-path: inset(50%) }

@media (width > 600px) and (height > 480px) {
  @container (width > 28rem) {
    .tight-count { position: static; clip-path: none }
  }
}

.replay-flag {
  position: absolute;
  right: 8px;
  bottom: 8px;
  margin: 0;
  padding: 3px 10px;
  border-radius: 6px;
  background: #c22a3d;
  font: italic 700 0.75rem / 1.4 var(--racing);
  text-transform: uppercase;
}

@media (max-width: 600px), (max-height: 480px) {
  .gantry, .practice-flag { padding-inline: 10px }
  .clock { font-size: min(1.6rem, 10cqw) }
  .latest-shout { font-size: min(0.85rem, 5cqw) }
  .wheel-lights { gap: 4px }
  .wheel-lights i { width: 13px; height: 13px }
}

@media (forced-colors: active) {
  .wheel-lights i { border: 2px solid CanvasText }
  .wheel-lights i.is-lit { background: CanvasText }
}
