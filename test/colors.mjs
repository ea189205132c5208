#!/usr/bin/env node
// What means the same has the same color, going by the styles that the browser works out.
import assert from "node:assert/strict";
import { test } from "node:test";
import { game, tidyStop } from "./lib/game.mjs";

const laptop = { width: 1280, height: 800 };
const green = "rgb(61, 220, 132)";

const colorOf = (selector, property = "color") =>
  game.run((it, property) => getComputedStyle(document.querySelector(it))[property],
    selector, property);

const colorOfTotal = (cause) => colorOf(`.totals .cause-${cause} dd`);

test("a verdict has the color of Fumbles if early, green if sharp, or of Late shouts", async () => {
  await game.open(laptop);
  await game.runStop(tidyStop);
  const [fumble, late] = [await colorOfTotal("fumble"), await colorOfTotal("late")];
  assert.equal(new Set([fumble, green, late]).size, 3);
  for (const [time, color] of [[-17, fumble], [-16, green], [-13, green], [-12, late]]) {
    await game.open(laptop);
    await game.press("#start");
    await game.shoutAt([time]);
    assert.equal(await colorOf(".latest-shout"), color, `a first shout at ${time}`);
  }
});

test("a branch from a late shout has that color, even with a fumble further along it", async () => {
  await game.open(laptop);
  await game.press(".crews .team-scratch");
  await game.runStop([43, 90, 122, 133, 179, 266]);
  assert.equal(await colorOf(".branch rect", "stroke"), await colorOfTotal("late"));
});

test("the key during a stop has the colors of the chart's bars", async () => {
  await game.open(laptop);
  await game.press("#start");
  await game.shoutAt([-17]);
  await game.waitUntil(10);
  const bars = { reacting: "reacting", working: "work", fumbling: "fumble" };
  for (const [key, bar] of Object.entries(bars)) {
    assert.equal(
      await colorOf(`.key .${key}`, "backgroundColor"), await colorOf(`.attempt .${bar}`, "fill"));
  }
});
