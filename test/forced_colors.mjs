#!/usr/bin/env node
// The page can be read in a high-contrast theme. These tests go by the pixels that are drawn.
import assert from "node:assert/strict";
import { test } from "node:test";
import { game } from "./lib/game.mjs";

// These are WCAG's least contrasts.
const forText = 4.5, forShapes = 3;

// The pixels of each match and a margin around it, each as [red, green, blue].
async function pixelsOf(selector, margin = 1) {
  return game.run(async (png, boxes, margin) => {
    const bytes = Uint8Array.from(atob(png), (it) => it.charCodeAt(0));
    const picture = await createImageBitmap(new Blob([bytes]));
    const canvas = new OffscreenCanvas(picture.width, picture.height).getContext("2d");
    canvas.drawImage(picture, 0, 0);
    return boxes.map(({ x, y, width, height }) => {
      const { data } = canvas.getImageData(
        x - margin, y - margin, width + 2 * margin + 1, height + 2 * margin + 1);
      return Array.from({ length: data.length / 4 }, (_, at) =>
        [...data.slice(4 * at, 4 * at + 3)]);
    });
  }, await game.screenshot(), await game.boxes(selector), margin);
}

function luminance(color) {
  const [red, green, blue] = color.map((it) => it / 255)
    .map((it) => (it <= 0.04045 ? it / 12.92 : ((it + 0.055) / 1.055) ** 2.4));
  return 0.2126 * red + 0.7152 * green + 0.0722 * blue;
}

function contrast(one, other) {
  const ratio = (luminance(one) + 0.05) / (luminance(other) + 0.05);
  return Math.max(ratio, 1 / ratio);
}

// How far each match stands out from what's behind it, which is found by hiding it.
async function contrastsOf(selector) {
  const setVisibility = (value) => game.run((selector, value) => {
    for (const match of document.querySelectorAll(selector)) match.style.visibility = value;
  }, selector, value);

  const shown = await pixelsOf(selector);
  await setVisibility("hidden");
  const hidden = await pixelsOf(selector);
  await setVisibility("");
  return shown.map((pixels, index) =>
    pixels.reduce((most, pixel, at) => Math.max(most, contrast(pixel, hidden[index][at])), 1));
}

async function expectPlain(selector, count, least) {
  const contrasts = await contrastsOf(selector);
  assert.equal(contrasts.length, count);
  assert.ok(Math.min(...contrasts) >= least, `${selector}: ${contrasts}`);
}

// The color that most of each match has, leaving out its edges.
async function colorsOf(selector) {
  return (await pixelsOf(selector, -3)).map((pixels) =>
    [...Map.groupBy(pixels, String).values()].sort((a, b) => b.length - a.length)[0][0]);
}

// Stops the replay at a moment.
const seek = (time) => game.run((time) => {
  const slider = document.querySelector(".replay input");
  slider.value = time;
  slider.dispatchEvent(new Event("input", { bubbles: true }));
}, time);

// This stop takes 1.98. At 1.75, all but the front right wheel are tight.
async function openReview(theme) {
  await game.open({ width: 1280, height: 1800, theme });
  await game.runStop([-16, 9, 63, 125, 159]);
  await game.press(".toast button");
  await seek(175);
}

for (const theme of ["light", "dark"]) {
  test(`in a ${theme} theme, the names are plain to see, and the chain stands out`, async () => {
    await openReview(theme);
    await seek(-60);
    await expectPlain(".who", 12, forText);
    await expectPlain(".connector", 4, forShapes);
    await expectPlain(".chain .cause-work", 5, forShapes);
    const [chain] = await colorsOf(".chain .cause-work");
    const [other] = await colorsOf("[data-task='swap front left'] .work");
    assert.ok(contrast(chain, other) >= forShapes);
  });

  test(`in a ${theme} theme, the chosen crew's name is plain to see`, async () => {
    await openReview(theme);
    await expectPlain("[aria-pressed=true] .crew-name", 1, forText);
  });

  test(`in a ${theme} theme, the wheel lights, and which are lit, are plain to see`, async () => {
    await openReview(theme);
    await expectPlain(".wheel-lights i", 4, forShapes);
    const [, unlit] = await colorsOf(".wheel-lights i");
    for (const [time, lit] of [[175, [true, false, true, true]], [198, [true, true, true, true]]]) {
      await seek(time);
      const colors = await colorsOf(".wheel-lights i");
      assert.deepEqual(colors.map((color) => contrast(color, unlit) >= forShapes), lit);
    }
  });

  test(`in a ${theme} theme, each total has its color on the chart`, async () => {
    // This stop has some of each cause.
    await game.open({ width: 1280, height: 800, theme });
    await game.runStop([-16, 30, 70, 100, 200]);
    await expectPlain(".totals dd", 4, forText);
    for (const cause of ["work", "late", "held_up", "fumble"]) {
      const bars = (await pixelsOf(`.chain .cause-${cause}`)).flat().map(String);
      const fill = await game.run((it) => getComputedStyle(document.querySelector(it)).fill,
        `.chain .cause-${cause}`);
      const color = String(fill.match(/\d+/g));
      const [total] = await pixelsOf(`.totals .cause-${cause}`);
      assert.ok(bars.includes(color) && total.map(String).includes(color), cause);
    }
  });
}

// Every word and shape on the page. The picture of the box brings its own ground, and a control
// that's disabled is meant to be faint.
const everything = "main :not(:has(*), .scene *, :disabled, [aria-disabled=true] *, option)";

// What each of those is, and how far it stands out, before a stop, in its review and in a practice.
async function survey(theme) {
  const found = [];
  async function look() {
    assert.ok(await game.run(() => document.body.scrollHeight <= innerHeight), "it's all in view");
    const names = await game.run((it) => [...document.querySelectorAll(it)].map((match) =>
      `${match.localName} in ${match.closest("[class]").getAttribute("class")}`), everything);
    found.push(...(await contrastsOf(everything)).map((it, index) => [names[index], it]));
  }

  await game.open({ width: 1280, height: 900, theme });
  await look();
  await openReview(theme);
  await look();
  await game.practiceFrom(5);
  await game.waitUntil(175);
  await look();
  return found;
}

for (const theme of ["light", "dark"]) {
  test(`in a ${theme} theme, whatever is usually plain to see still is`, async () => {
    const [usual, forced] = [await survey(), await survey(theme)];
    assert.deepEqual(forced.map(([name]) => name), usual.map(([name]) => name));
    const lost = forced.filter(([, it], index) => it < forShapes && usual[index][1] >= forText);
    assert.deepEqual([...new Set(lost.map(([name]) => name))], []);
  });
}
