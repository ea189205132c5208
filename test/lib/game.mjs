// Plays the built site in Chromium, for what a page test can't set up or see: the browser's text
// size, forced colors, a press on a spot of the window, and the colors of pixels.
import { spawn } from "node:child_process";
import { once } from "node:events";
import { existsSync, mkdtempSync, readFileSync, rmSync } from "node:fs";
import { createServer } from "node:http";
import { tmpdir } from "node:os";
import { extname, join } from "node:path";
import { after } from "node:test";

// With Metronome, this is the coach's 1.72.
export const tidyStop = [-16, 10, 37, 99, 133];

const types = { ".html": "text/html", ".js": "text/javascript", ".svg": "image/svg+xml" };
const server = createServer((request, response) => {
  const file = join(process.env.SITE, request.url.startsWith("/?") ? "index.html" : request.url);
  if (!existsSync(file)) return response.writeHead(404).end();
  response.writeHead(200, { "content-type": types[extname(file)] }).end(readFileSync(file));
});
await once(server.listen(0, "127.0.0.1"), "listening");

// Root can't have Chromium's sandbox.
const profile = mkdtempSync(join(tmpdir(), "two-second-stop-"));
const chromium = spawn(
  process.env.CHROME_PATH ?? "chromium",
  ["--headless", "--disable-gpu", "--remote-debugging-pipe", `--user-data-dir=${profile}`]
    .concat(process.getuid?.() === 0 ? ["--no-sandbox"] : []),
  { stdio: ["ignore", "ignore", "ignore", "pipe", "pipe"] },
);

const replies = new Map();
let unread = "", lastId = 0;
chromium.stdio[4].setEncoding("utf8").on("data", (text) => {
  const messages = (unread + text).split("\0");
  unread = messages.pop();
  for (const message of messages.map((it) => JSON.parse(it))) replies.get(message.id)?.(message);
});

async function send(method, params = {}, sessionId) {
  const id = ++lastId;
  chromium.stdio[3].write(JSON.stringify({ id, method, params, sessionId }) + "\0");
  const { result, error } = await new Promise((resolve) => replies.set(id, resolve));
  replies.delete(id);
  if (error) throw new Error(`${method}: ${error.message}`);
  return result;
}

after(async () => {
  server.close();
  send("Browser.close");
  await once(chromium, "exit");
  rmSync(profile, { recursive: true, force: true, maxRetries: 10 });
});

// This runs in the page before the game does. It stops time, which then moves a frame at a time. At
// the quickest pace, a hundredth lasts 30 ms.
function prepare() {
  localStorage.clear();
  localStorage.setItem("two-second-stop.choices", '{"wants_sound": false, "pace": "brisk"}');

  const timers = new Map();
  let now = 0, lastTimer = 0;
  const schedule = (run, due) => (timers.set(++lastTimer, { run, due }), lastTimer);
  performance.now = () => now;
  window.setTimeout = (run, delay = 0) => schedule(run, now + delay);
  window.requestAnimationFrame = (run) => schedule(() => run(now), now);
  window.clearTimeout = window.cancelAnimationFrame = (id) => timers.delete(id);
  window.nextFrame = async (length = 100) => {
    now += length;
    for (const [id, { run, due }] of [...timers]) if (due <= now && timers.delete(id)) run();
    await scheduler.yield();
    window.afterFrame?.();
  };
}

const { targetId } = await send("Target.createTarget", { url: "about:blank" });
const { sessionId } = await send("Target.attachToTarget", { targetId, flatten: true });
const call = (method, params) => send(method, params, sessionId);
await call("Page.enable");
await call("Page.addScriptToEvaluateOnNewDocument", { source: `(${prepare})()` });

// Runs a function in the page.
async function run(code, ...values) {
  const { result, exceptionDetails } = await call("Runtime.evaluate", {
    expression: `(${code})(...${JSON.stringify(values)})`,
    awaitPromise: true,
    returnByValue: true,
  });
  if (exceptionDetails) throw new Error(exceptionDetails.exception.description);
  return result.value;
}

let isTouch = false, visits = 0;

// Loads the game afresh, with no best times. With a theme, its colors are forced.
async function open({ width, height, textSize = 16, touch = false, theme }) {
  isTouch = touch;
  await call("Page.setFontSizes", { fontSizes: { standard: textSize } });
  await call("Emulation.setTouchEmulationEnabled", { enabled: touch });
  await call("Emulation.setDeviceMetricsOverride", {
    width, height, deviceScaleFactor: 1, mobile: touch,
  });
  await call("Emulation.setEmulatedMedia", {
    features: [
      { name: "forced-colors", value: theme ? "active" : "none" },
      { name: "prefers-color-scheme", value: theme ?? "light" },
    ],
  });

  // Each visit has its own address, so that the browser doesn't scroll to where the last one was.
  await call("Page.navigate", { url: `http://127.0.0.1:${server.address().port}/?${++visits}` });
  await run(() => document.readyState === "complete"
    || new Promise((resolve) => addEventListener("load", resolve)));
  await game.waitFor("#start");
}

export const game = {
  open,
  run,
  texts: (selector) =>
    run((it) => [...document.querySelectorAll(it)].map((match) => match.textContent), selector),

  // These are measured from the corner of what's in view, as a press is.
  boxes: (selector) =>
    run((it) => [...document.querySelectorAll(it)].map((match) => {
      const { x, y, width, height } = match.getBoundingClientRect();
      return { x: x - visualViewport.offsetLeft, y: y - visualViewport.offsetTop, width, height };
    }), selector),
  box: async (selector) => (await game.boxes(selector))[0],

  async screenshot() {
    await run(() => document.getAnimations().forEach((it) => it.finish()));
    return (await call("Page.captureScreenshot")).data;
  },

  waitFor: (selector) =>
    run(async (selector) => {
      for (let frames = 0; !document.querySelector(selector); frames++) {
        if (frames === 1000) throw new Error(`${selector} never came`);
        await nextFrame();
      }
    }, selector),

  waitUntil: (time) =>
    run(async (time) => {
      for (let frames = 0; ; frames++) {
        const shown = document.querySelector(".clock").textContent;
        const left = time - Math.round(100 * shown.replace("−", "-"));
        if (left === 0) return;
        if (left < 0 || frames === 1000) throw new Error(`the clock shows ${shown}`);
        await nextFrame(Math.min(25 * left, 100));
      }
    }, time),

  async pressKey(key) {
    for (const type of ["keyDown", "keyUp"]) await call("Input.dispatchKeyEvent", { type, key });
    await run(() => window.afterFrame?.());
  },

  // Presses a spot of the window, with a finger if it's a touch window.
  async pressAt({ x, y }) {
    for (const isDown of [true, false]) {
      if (isTouch) {
        const [type, touchPoints] = isDown ? ["touchStart", [{ x, y }]] : ["touchEnd", []];
        await call("Input.dispatchTouchEvent", { type, touchPoints });
      } else {
        const type = isDown ? "mousePressed" : "mouseReleased";
        await call("Input.dispatchMouseEvent", { type, x, y, button: "left", clickCount: 1 });
      }
      await run(() => window.afterFrame?.());
    }
  },

  async press(selector) {
    await run((it) => document.querySelector(it).scrollIntoView({ block: "nearest" }), selector);
    await game.pressAt(middle(await game.box(selector)));
  },

  // Shouts with Space, or else by pressing a spot.
  async shoutAt(times, spot) {
    for (const time of times) {
      await game.waitUntil(time);
      await (spot ? game.pressAt(spot) : game.pressKey(" "));
    }
  },

  async finish(times, spot) {
    await game.shoutAt(times, spot);
    await game.waitFor(".final-time");
    await run(() => nextFrame());
  },

  async runStop(times) {
    await game.press("#start");
    await game.finish(times);
  },

  practiceFrom: (number) => game.press(`[aria-label="Practice from shout ${number}"]`),
};

export const middle = (box) => ({ x: box.x + box.width / 2, y: box.y + box.height / 2 });
