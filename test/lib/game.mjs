// Plays the built site in Chromium, for what a page test can't set up or see: the browser's text
// size, forced colors, a press on a spot of the window, and the colors of pixels.
import { spawn } from "node:child_process";
import { once } from "node:events";
import { existsSync, mkdtempSync, readFileSync, rmSync } from "node:fs";
import { createServer } from "node:http";
import { tmpdir } from "node:os";
import { extname, join } from "node:path";
import { after } from "node:test";

// With Metronome, this is the coach's 1.72.
export const tidyStop = [-16, 10, 37, 99, 133];

const types = { ".html": "text/html", ".js": "text/javascript", ".svg": "image/svg+xml" };
const server = createServer((request, response) => {
  const file = join(process.env.SITE, request.url === "/" ? "index.html" : request.url);
  if (!existsSync(file)) return response.writeHead(404).end();
  response.writeHead(200, { "content-type": types[extname(file)] }).end(readFileSync(file));
});
await once(server.listen(0, "127.0.0.1"), "listening");

// Root can't have Chromium's sandbox.
const profile = mkdtempSync(join(tmpdir(), "two-second-stop-"));
const chromium = spawn(
  process.env.CHROME_PATH ?? "chromium",
  ["--headless", "--remote-debugging-pipe", `--user-data-dir=${profile}`]
    .concat(process.getuid?.() === 0 ? ["--no-sandbox"] : []),
  { stdio: ["ignore", "ignore", "ignore", "pipe", "pipe"] },
);

const replies = new Map();
let unread = "", lastId = 0;
chromium.stdio[4].setEncoding("utf8").on("data", (text) => {
  const messages = (unread + text).split("\0");
  unread = messages.pop();
  for (const message of messages.map((it) => JSON.parse(it))) replies.get(message.id)?.(message);
});

async function send(method, params = {}, sessionId) {
  const id = ++lastId;
  chromium.stdio[3].write(JSON.stringify({ id, method, params, sessionId }) + "\0");
  const { result, error } = await new Promise((resolve) => replies.set(id, resolve));
  replies.delete(id);
  if (error) throw new Error(`${method}: ${error.message}`);
  return result;
}

after(async () => {
  server.close();
  send("Browser.close");
  await once(chromium, "exit");
  rmSync(profile, { recursive: true, force: true, maxRetries: 10 });
});

// This runs in the page before the game does. It stops time, which then moves a frame at a time. At
// the usual pace a hundredth lasts 60 ms, so the frames show every one.
function prepare() {
  localStorage.clear();
  localStorage.setItem("two-second-stop.choices", '{"wants_sound": false}');

  const timers = new Map();
  let now = 0, lastTimer = 0;
  const schedule = (run, due) => (timers.set(++lastTimer, { run, due }), lastTimer);
  performance.now = () => now;
  window.setTimeout = (run, delay = 0) => schedule(run, now + delay);
  window.requestAnimationFrame = (run) => schedule(() => run(now), now);
  window.clearTimeout = window.cancelAnimationFrame = (id) => timers.delete(id);
  window.nextFrame = async () => {
    now += 50;
    for (const [id, { run, due }] of [...timers]) if (due <= now && timers.delete(id)) run();
    await scheduler.yield();
    window.afterFrame?.();
  };
}

// Opens the game with no best times, and gives it to `play`.
export async function withGame({ width, height, textSize = 16, touch = false, theme }, play) {
  const { targetId } = await send("Target.createTarget", { url: "about:blank" });
  const { sessionId } = await send("Target.attachToTarget", { targetId, flatten: true });
  const call = (method, params) => send(method, params, sessionId);

  // Runs a function in the page.
  async function run(code, ...values) {
    const { result, exceptionDetails } = await call("Runtime.evaluate", {
      expression: `(${code})(...${JSON.stringify(values)})`,
      awaitPromise: true,
      returnByValue: true,
    });
    if (exceptionDetails) throw new Error(result.description);
    return result.value;
  }

  const game = {
    run,
    texts: (selector) =>
      run((it) => [...document.querySelectorAll(it)].map((match) => match.textContent), selector),
    boxes: (selector) =>
      run((it) => [...document.querySelectorAll(it)].map((match) =>
        match.getBoundingClientRect().toJSON()), selector),
    box: async (selector) => (await game.boxes(selector))[0],
    screenshot: async () => (await call("Page.captureScreenshot")).data,

    // Runs frames until something matches, and has this text if there's any.
    waitFor: (selector, text) =>
      run(async (selector, text) => {
        for (let frame = 0; frame < 2000; frame++) {
          const match = document.querySelector(selector);
          if (match && (!text || match.textContent === text)) return;
          await nextFrame();
        }
        throw new Error(`${selector} ${text ?? ""} never came`);
      }, selector, text),
    waitUntil: (time) => game.waitFor(".clock", (time / 100).toFixed(2).replace("-", "−")),

    async pressKey(key) {
      for (const type of ["keyDown", "keyUp"]) await call("Input.dispatchKeyEvent", { type, key });
    },

    // Presses a spot of the window, with a finger if it's a touch window.
    async pressAt({ x, y }) {
      for (const isDown of [true, false]) {
        if (touch) {
          const [type, touchPoints] = isDown ? ["touchStart", [{ x, y }]] : ["touchEnd", []];
          await call("Input.dispatchTouchEvent", { type, touchPoints });
        } else {
          const type = isDown ? "mousePressed" : "mouseReleased";
          await call("Input.dispatchMouseEvent", { type, x, y, button: "left", clickCount: 1 });
        }
        await run(() => window.afterFrame?.());
      }
    },

    async press(selector) {
      await run((it) => document.querySelector(it).scrollIntoView({ block: "nearest" }), selector);
      await game.pressAt(middle(await game.box(selector)));
    },

    // Shouts with Space, or else by pressing a spot.
    async shoutAt(times, spot) {
      for (const time of times) {
        await game.waitUntil(time);
        await (spot ? game.pressAt(spot) : game.pressKey(" "));
      }
    },

    async finish(times, spot) {
      await game.shoutAt(times, spot);
      await game.waitFor(".final-time");
      await run(() => nextFrame());
    },

    async runStop(times) {
      await game.press("#start");
      await game.finish(times);
    },

    practiceFrom: (number) => game.press(`[aria-label="Practice from shout ${number}"]`),
  };

  try {
    await call("Page.enable");
    await call("Page.addScriptToEvaluateOnNewDocument", { source: `(${prepare})()` });
    await call("Page.setFontSizes", { fontSizes: { standard: textSize } });
    await call("Emulation.setDeviceMetricsOverride", {
      width, height, deviceScaleFactor: 1, mobile: touch,
    });
    await call("Emulation.setTouchEmulationEnabled", { enabled: touch });
    if (theme) {
      const features = { "forced-colors": "active", "prefers-color-scheme": theme };
      await call("Emulation.setEmulatedMedia", {
        features: Object.entries(features).map(([name, value]) => ({ name, value })),
      });
    }
    await call("Page.navigate", { url: `http://127.0.0.1:${server.address().port}/` });
    await run(() => document.readyState === "complete"
      || new Promise((resolve) => addEventListener("load", resolve)));
    await game.waitFor("#start");
    await play(game);
  } finally {
    await send("Target.closeTarget", { targetId });
  }
}

export const middle = (box) => ({ x: box.x + box.width / 2, y: box.y + box.height / 2 });
