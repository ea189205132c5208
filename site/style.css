@import "stet/look";

@palette { color: #ffd21f; gray: cool }

:root {
  --radius: 10px;
  --night: #0e1116;
  --panel: #171b22;
  --edge: #2a303b;
  --ink: #f1f3f6;
  --faint: #9ba5b4;
  --signal: #ffd21f;
  --clear: #3ddc84;
  --late: #ffa62b;
  --fumble: #ff5468;
  --reacting: #9fb0c8;
  --working: #7d8ba1;
  --practice: #8fd3ff;
  --racing: "Helvetica Neue", "Liberation Sans", Arial, sans-serif;
  background: var(--night);

  /* The page grows during a stop, and a scroll bar that came then would move the big button. */
  scrollbar-gutter: stable;
}

body { background: var(--night) }

.team-metronome { --livery: #2f8fff }
.team-hare { --livery: #12b5a5 }
.team-espresso { --livery: #e8322e }
.team-crosswind { --livery: #ff7a1a }
.team-scratch { --livery: #e257c4 }

.cause-work { --cause: var(--ink) }
.cause-late { --cause: var(--late) }
.cause-held_up { --cause: #a58bff }
.cause-fumble { --cause: var(--fumble) }

.grade-early { color: var(--fumble) }
.grade-sharp { color: var(--clear) }
.grade-late { color: var(--late) }

/* A high-contrast theme has too few colors to tell the causes apart, so the chart and its keys keep
   their own, and the ground that those were chosen for. The outline widens that ground without
   moving anything. */
@media (forced-colors: active) {
  .own-colors {
    forced-color-adjust: none;
    background: var(--panel);
    outline: 7px solid var(--panel);
  }
}

/* The page narrows in a short window, so that the box and its button are both in view. Its width is
   worked out from the height that's left for the picture in the box:
   - 265px is for the masthead and the clock above the picture (135px), the controls and settings
     under it (117px), and a little to spare.
   - 2.66 is 900 / 580, the picture's shape, times 12 / 7, since it has 7 of the floor's 12 parts.
   - 68px is the padding at each side (24px) and the floor's gap (20px). */
main {
  max-width: clamp(1040px, (100dvh - 265px) * 2.66 + 68px, 1720px);
  margin-inline: auto;
  padding: 14px 24px 48px;
  background: var(--night);
  color: var(--ink);
  outline: none;
}

.masthead {
  display: flex;
  flex-wrap: wrap;
  gap: 10px 24px;
  align-items: center;
  justify-content: space-between;
  margin-bottom: 14px;
}

h1 {
  margin: 0;
  font: italic 800 1.6rem / 1 var(--racing);
  letter-spacing: -0.02em;
  text-transform: uppercase;
}

h1 em { color: var(--signal) }

.floor {
  display: grid;
  grid-template-columns: minmax(0, 7fr) minmax(0, 5fr);
  gap: 20px;
  align-items: start;
}

.trackside {
  position: sticky;
  top: 12px;
  display: grid;
  grid-template-columns: minmax(0, 1fr);
  gap: 12px;
}

.pit-wall { display: grid; gap: 12px }

.panel {
  display: grid;
  gap: 14px;
  padding: 16px 18px;
  border: 1px solid var(--edge);
  border-radius: 14px;
  background: var(--panel);
}

.panel h2 { margin: 0; font: italic 800 1.3rem / 1.2 var(--racing) }

.panel h3 {
  margin: 0;
  color: var(--faint);
  font-size: 0.75rem;
  letter-spacing: 0.1em;
  text-transform: uppercase;
}

.panel p { margin: 0 }

.toasts { --toasts-inset: 4px auto auto 16px }

/* Near the foot of the page, the end of the board would push the box up, and let it down again as
   the board grew. That's because a sticky element has to stay within its row of the grid. But only
   the edge of its margin has to, so during a stop that edge is drawn up by a whole window, where
   the row's end can't reach it. In return, the settings can be out of reach in a short window. */
@media (min-width: 901px) {
  .trackside:has(.is-live) { margin-bottom: -100dvh }
}

/* scrolling.stet has this width too. */
@media (max-width: 900px) {
  main { padding-inline: 12px }
  .floor { grid-template-columns: minmax(0, 1fr) }
  .trackside { position: static }
}
