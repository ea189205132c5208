#!/usr/bin/env node
// Pressing the spot that started a stop goes on to call it.
import assert from "node:assert/strict";
import { test } from "node:test";
import { game, middle, tidyStop } from "./lib/game.mjs";

for (const [width, height] of [
  [1366, 650], [1366, 768], [1536, 730], [844, 390], [390, 664], [320, 568],
]) {
  test(`one spot repeats and calls a stop, and a practice, at ${width} by ${height}`, async () => {
    async function repeat(label, shouts) {
      assert.deepEqual(await game.texts("#start"), [label]);
      const spot = middle(await game.box("#start"));
      await game.pressAt(spot);
      await game.finish(shouts, spot);
      assert.deepEqual(await game.texts(".final-time, .coached"), ["1.72"]);
    }

    await game.open({ width, height, touch: width < 900 });
    await game.runStop(tidyStop);
    await repeat("Run it again", tidyStop);
    await game.practiceFrom(3);
    await game.finish(tidyStop.slice(2));
    await repeat("Practice again", tidyStop.slice(2));
  });
}
