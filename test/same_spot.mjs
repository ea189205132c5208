#!/usr/bin/env node
// Pressing the spot that started a stop goes on to call it.
import assert from "node:assert/strict";
import { test } from "node:test";
import { game, middle, tidyStop } from "./lib/game.mjs";
import { describe, windows } from "./lib/windows.mjs";

for (const [width, height] of [
  [1366, 650], [1366, 768], [1536, 730], [844, 390], [390, 664], [320, 568],
]) {
  test(`one spot repeats and calls a stop, and a practice, at ${width} by ${height}`, async () => {
    async function repeat(label, shouts) {
      assert.deepEqual(await game.texts("#start"), [label]);
      const spot = middle(await game.box("#start"));
      await game.pressAt(spot);
      await game.finish(shouts, spot);
      assert.deepEqual(await game.texts(".final-time, .coached"), ["1.72"]);
    }

    await game.open({ width, height, touch: width < 900 });
    await game.runStop(tidyStop);
    await repeat("Run it again", tidyStop);
    await game.practiceFrom(3);
    await game.finish(tidyStop.slice(2));
    await repeat("Practice again", tidyStop.slice(2));
  });
}

const contains = (box, { x, y }) =>
  box.x <= x && x <= box.x + box.width && box.y <= y && y <= box.y + box.height;

const overlap = (a, b) =>
  a.x < b.x + b.width && b.x < a.x + a.width && a.y < b.y + b.height && b.y < a.y + a.height;

async function expectClearOf(place, message) {
  const others = await game.boxes(".trackside :is(button, input, select):not(.big)");
  assert.ok(!others.some((other) => overlap(other, place)), message);
}

// Presses the button that starts a stop. Its middle has to become "Go!", and none of its place any
// other control.
async function expectSafeStart() {
  const [[label], place] = [await game.texts("#start"), await game.box("#start")];
  await expectClearOf(place, `another control overlaps "${label}"`);
  await game.pressAt(middle(place));
  assert.ok(contains(await game.box(".go"), middle(place)), `"Go!" isn't where "${label}" was`);
  await expectClearOf(place, `another control is where "${label}" was`);
}

for (const window of windows) {
  test(`a button that starts a stop becomes only "Go!", at ${describe(window)}`, async () => {
    await game.open(window);
    await game.runStop(tidyStop);
    await expectSafeStart();

    // A handover's review and a practice's have more in them.
    await game.pressKey("c");
    await game.finish([]);
    await expectSafeStart();
    await game.finish(tidyStop);
    await game.practiceFrom(5);
    await game.finish(tidyStop.slice(4));
    await expectSafeStart();

    // A stop that's given up has no replay, and the player may have scrolled before it ended.
    await game.waitFor("#start");
    await expectSafeStart();
    await game.press(".crews .team-hare");
    await game.pressKey("r");
    await game.run(() => scrollTo(0, 0));
    await game.waitFor("#start");
    await expectSafeStart();

    // A crew's first stop has to scroll if the box or its controls are out of view.
    await game.press(".crews .team-espresso");
    await game.run(() => {
      for (const part of [controls, pit]) part.scrollIntoView({ block: "nearest" });
    });
    await expectSafeStart();
  });
}
