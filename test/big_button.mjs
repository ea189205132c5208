#!/usr/bin/env node
// The big button stays under the player's thumb.
import assert from "node:assert/strict";
import { test } from "node:test";
import { game, middle, tidyStop } from "./lib/game.mjs";
import { describe, windows } from "./lib/windows.mjs";

// Expects "Go!" to have one place and size, in every frame and while it's pressed, from now until
// `steps` is over. Each place is listed with what the button and the box said as it got there.
// Their words can't make room for themselves, so they have to fit.
async function expectOnePlace(steps) {
  await game.run(() => {
    window.places = new Map();
    window.spills = new Set();
    window.afterFrame = () => {
      for (const [words, room] of [[".go", ".go"], [".latest-shout", ".gantry"]]) {
        if (!document.querySelector(words)) continue;
        const range = new Range();
        range.selectNodeContents(document.querySelector(words));
        const text = range.getBoundingClientRect();
        const box = document.querySelector(room).getBoundingClientRect();
        if (text.width > box.width || text.height > box.height) spills.add(`${range}`);
      }

      const box = document.querySelector(".go")?.getBoundingClientRect();
      const place = box && `${box.width} by ${box.height} at ${box.x}, ${box.y}`;
      if (!place || places.has(place)) return;
      const words = document.querySelectorAll(".go, .clock, .latest-shout");
      places.set(place, [...words].map((it) => it.textContent).join(", "));
    };
    afterFrame();
  });
  await steps();
  const places = await game.run(() => [...places].map((it) => it.join(": ")));
  assert.equal(places.length, 1, places.join("\n"));
  assert.deepEqual(await game.run(() => [...spills]), []);
}

for (const [width, height, textSize] of [[375, 700, 24], [346, 700, 20]]) {
  test(`with text of ${textSize}, a tap where "Wait for shout 2" was is shout 3`, async () => {
    await game.open({ width, height, textSize, touch: true });
    await game.runStop(tidyStop);
    await game.practiceFrom(3);
    assert.deepEqual(await game.texts(".go"), ["Wait for shout 2"]);
    await game.shoutAt([37], middle(await game.box(".go")));
    assert.deepEqual(await game.texts(".go, .latest-shout"), ["Shout 3: spot on", "Go!"]);
  });
}

test("at 320 wide, “Go!” stays put after an early or last shout, or a handover", async () => {
  await game.open({ width: 320, height: 568, touch: true });
  await game.press("#start");
  await expectOnePlace(() => game.finish(tidyStop));
  await game.press("#start");
  await expectOnePlace(async () => {
    await game.shoutAt([-20, 60]);
    await game.pressKey("c");
    await game.finish([]);
  });
});

// With Scratch, these have the longest verdicts, and numbers of two digits.
const crowdedStop = [-2, 21, 22, 30, 54, 55, 72, 80, 114, 115, 132, 139, 200, 218, 225];

// At some width of window, any change in this would wrap the masthead and move all that's under it.
async function crewsWidth() {
  return (await game.boxes(".crews button")).reduce((sum, box) => sum + box.width, 0);
}

for (const window of windows) {
  test(`“Go!” keeps its place and size until the review, at ${describe(window)}`, async () => {
    await game.open(window);
    const handOver = async (time) => {
      await game.waitUntil(time);
      await game.pressKey("c");
      await game.finish([]);
    };

    // A first stop also reveals the crew and sets its best time, before the review.
    await game.press(".crews .team-scratch");
    await game.press("#start");
    const [spot, crews] = [middle(await game.box(".go")), await crewsWidth()];
    await expectOnePlace(async () => {
      await game.shoutAt(crowdedStop.slice(0, 1), spot);
      await game.finish(crowdedStop.slice(1));
    });
    assert.equal(await crewsWidth(), crews);

    await game.practiceFrom(13);
    await expectOnePlace(() => handOver(150));

    // This one starts from the foot of the page, and the handover makes the board longer.
    await game.press(".crews .team-metronome");
    await game.run(() => scrollBy(0, 5000));
    await game.pressKey("r");
    await expectOnePlace(() => handOver(-20));
  });
}
