// Drives the built page in Chromium. It's for what a page test can't do, which is to change the
// browser's font size.
import { spawn } from "node:child_process";
import { once } from "node:events";
import { mkdtemp, readFile, rm } from "node:fs/promises";
import { createServer } from "node:http";
import { tmpdir } from "node:os";
import { extname, join } from "node:path";

const types = { ".html": "text/html", ".js": "text/javascript", ".css": "text/css", ".svg": "image/svg+xml" };

// Serves the site in $SITE, and gives `steps` a function that opens it in a new tab.
export async function withChromium(steps) {
  const server = createServer(serveFile).listen(0, "127.0.0.1");
  await once(server, "listening");
  const profile = await mkdtemp(join(tmpdir(), "peg-star-dice-"));
  const flags = ["--headless", "--remote-debugging-pipe", `--user-data-dir=${profile}`];
  if (process.env.STET_NO_BROWSER_SANDBOX === "1") flags.push("--no-sandbox");
  const chromium = spawn(process.env.CHROME_PATH ?? "chromium", flags, {
    stdio: ["ignore", "ignore", "ignore", "pipe", "pipe"],
  });
  const send = connect(chromium.stdio[3], chromium.stdio[4]);
  try {
    await steps(options => openTab(send, `http://127.0.0.1:${server.address().port}`, options));
  } finally {
    send("Browser.close").catch(() => {});
    await once(chromium, "exit");
    server.close();
    await rm(profile, { recursive: true, force: true, maxRetries: 10 });
  }
}

async function serveFile(request, response) {
  const path = join(process.env.SITE, request.url === "/" ? "index.html" : request.url);
  const body = await readFile(path).catch(() => null);
  response.writeHead(body ? 200 : 404, { "content-type": types[extname(path)] ?? "text/plain" }).end(body);
}

// Returns a function that sends one command of the DevTools protocol, and waits for its result.
function connect(commands, replies) {
  const waiting = new Map();
  let lastId = 0, unread = "";
  replies.setEncoding("utf8").on("data", chunk => {
    const messages = (unread + chunk).split("\0");
    unread = messages.pop();
    for (const message of messages) {
      const { id, result, error } = JSON.parse(message);
      if (error) waiting.get(id)?.reject(new Error(error.message));
      else waiting.get(id)?.resolve(result);
      waiting.delete(id);
    }
  });

  return (method, params, sessionId) => new Promise((resolve, reject) => {
    waiting.set(++lastId, { resolve, reject });
    commands.write(JSON.stringify({ id: lastId, method, params, sessionId }) + "\0");
  });
}

// Each tab has storage of its own, which starts with `saved`, and plays no animations.
async function openTab(sendToBrowser, origin, { saved, isTouch = false }) {
  const { browserContextId } = await sendToBrowser("Target.createBrowserContext");
  const { targetId } = await sendToBrowser("Target.createTarget", { url: "about:blank", browserContextId });
  const { sessionId } = await sendToBrowser("Target.attachToTarget", { targetId, flatten: true });
  const send = (method, params) => sendToBrowser(method, params, sessionId);

  const tab = {
    send,

    // Calls a function in the page, so it can use nothing but its arguments.
    async run(code, ...values) {
      const expression = `(${code})(...${JSON.stringify(values)})`;
      const reply = await send("Runtime.evaluate", { expression, returnByValue: true, awaitPromise: true });
      if (reply.exceptionDetails) throw new Error(reply.exceptionDetails.exception.description);
      return reply.result.value;
    },

    async waitFor(selector) {
      const deadline = Date.now() + 30_000;
      while (!await tab.run(wanted => document.querySelector(wanted) !== null, selector)) {
        if (Date.now() > deadline) throw new Error(`${selector} never appeared`);
      }
    },

    async setScreen(font, width, height) {
      await send("Page.setFontSizes", { fontSizes: { standard: font } });
      await send("Emulation.setDeviceMetricsOverride", { width, height, deviceScaleFactor: 1, mobile: isTouch });
    },

    // Clicks or taps whatever is at this point of the window.
    async press(x, y) {
      if (isTouch) {
        await send("Input.dispatchTouchEvent", { type: "touchStart", touchPoints: [{ x, y }] });
        await send("Input.dispatchTouchEvent", { type: "touchEnd", touchPoints: [] });
      } else {
        for (const type of ["mousePressed", "mouseReleased"]) {
          await send("Input.dispatchMouseEvent", { type, x, y, button: "left", clickCount: 1 });
        }
      }
    },

    texts: selector => tab.run(wanted => [...document.querySelectorAll(wanted)].map(it => it.textContent), selector),
    boxes: selector =>
      tab.run(wanted => [...document.querySelectorAll(wanted)].map(it => it.getBoundingClientRect().toJSON()), selector),
    close: () => sendToBrowser("Target.disposeBrowserContext", { browserContextId }),
  };

  await send("Page.enable");
  await send("Emulation.setTouchEmulationEnabled", { enabled: isTouch });
  await send("Emulation.setEmulatedMedia", { features: [{ name: "prefers-reduced-motion", value: "reduce" }] });
  await send("Page.addScriptToEvaluateOnNewDocument", {
    source: Object.entries({ sound: false, ...saved })
      .map(([key, value]) => `localStorage.${key} = ${JSON.stringify(JSON.stringify(value))};`)
      .join(""),
  });
  await send("Page.navigate", { url: origin });
  await tab.waitFor("main");
  return tab;
}

// A saved game between friends, in which this many dice have been taken from left to right.
export function savedGame(ring, picks, roll = [1, 2, 3, 4, 5, 6]) {
  return {
    stet_version: 2,
    ring,
    rolls: Array(10).fill(roll),
    picks: Array.from({ length: picks }, (_, i) => ({ slot: i % 5 })),
  };
}
