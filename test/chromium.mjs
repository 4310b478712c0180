// Drives the built page in Chromium, for what page tests can't show: those take one step at a time,
// on a clock that stands still.
import { fail } from "node:assert";
import { spawn, spawnSync } from "node:child_process";
import { once } from "node:events";
import fs from "node:fs";
import http from "node:http";
import os from "node:os";
import path from "node:path";
import { setTimeout as sleep } from "node:timers/promises";

export const fullHeader = "Action,Number,Name,Department,Manager,Family,Level,Office,Employment";
export const range = (first, last) => Array.from({ length: last - first + 1 }, (_, i) => first + i);

// Calls `steps` with a function that opens a tab. It gives up after five minutes.
export async function withBrowser(steps) {
  const program = [process.env.CHROME_PATH, "chromium", "chromium-browser", "google-chrome"]
    .find((name) => name && spawnSync(name, ["--version"]).status === 0);
  if (!program) return fs.writeFileSync(process.env.SKIP_FILE, "There's no Chromium.");

  const server = http.createServer(serve).listen(0, "127.0.0.1");
  await once(server, "listening");
  const profile = fs.mkdtempSync(path.join(os.tmpdir(), "ripple-"));
  const flags = ["--headless", "--no-sandbox", "--remote-debugging-pipe", `--user-data-dir=${profile}`];
  const browser = spawn(program, flags, { stdio: ["ignore", "ignore", "ignore", "pipe", "pipe"] });
  const send = connect(browser);
  const tooLong = sleep(300_000, null, { ref: false }).then(() => fail("It took too long."));
  try {
    await Promise.race([steps(() => Tab.open(send, server)), tooLong]);
  } finally {
    send("Browser.close");
    server.close().closeAllConnections();
    await once(browser, "exit");

    // Its other processes may go on writing there for a moment.
    await fs.promises.rm(profile, { recursive: true, force: true, maxRetries: 10 });
  }
}

function serve(request, response) {
  if (request.url === "/hold") return this.emit("hold", response);
  const file = path.join(process.env.SITE, request.url === "/" ? "index.html" : request.url);
  if (!fs.existsSync(file)) return response.writeHead(404).end();
  response.setHeader("Content-Type", file.endsWith(".js") ? "text/javascript" : "text/html");
  response.end(fs.readFileSync(file));
}

// Gives a function that sends one command of the DevTools protocol, and waits for its result.
function connect(browser) {
  const waiting = new Map();
  let count = 0, unread = "";
  browser.stdio[4].setEncoding("utf8").on("data", (text) => {
    const messages = (unread + text).split("\0");
    unread = messages.pop();
    for (const message of messages.map((it) => JSON.parse(it))) waiting.get(message.id)?.(message);
  });

  return async (method, params, sessionId) => {
    const id = ++count;
    browser.stdio[3].write(`${JSON.stringify({ id, method, params, sessionId })}\0`);
    const reply = await new Promise((resolve) => waiting.set(id, resolve));
    return reply.result ?? fail(reply.error.message);
  };
}

class Tab {
  static async open(send, server) {
    const { targetId } = await send("Target.createTarget", { url: "about:blank", newWindow: true });
    const { sessionId } = await send("Target.attachToTarget", { targetId, flatten: true });
    const tab = Object.assign(new Tab(), { server, send: (...command) => send(...command, sessionId) });
    const size = { width: 1280, height: 1000, deviceScaleFactor: 1, mobile: false };
    await tab.send("Emulation.setDeviceMetricsOverride", size);
    await tab.load();
    return tab;
  }

  async load() {
    await this.send("Page.navigate", { url: `http://127.0.0.1:${this.server.address().port}/` });
    while (!(await this.run(() => document.readyState === "complete"))) await sleep(50);
    await this.settle();
  }

  // Calls a function in the page.
  async run(code, ...values) {
    const expression = `(${code})(...${JSON.stringify(values)})`;
    const reply = await this.send("Runtime.evaluate", { expression, awaitPromise: true, returnByValue: true });
    return reply.exceptionDetails ? fail(reply.result.description) : reply.result.value;
  }

  // Waits until the page has had nothing to do for several frames.
  settle() {
    return this.run(async () => {
      for (let calm = 0; calm < 8; calm++) {
        const start = performance.now();
        await new Promise(requestAnimationFrame);
        await new Promise(requestIdleCallback);
        if (performance.now() - start > 250) calm = 0;
      }
    });
  }

  texts(selector) {
    return this.run((it) => [...document.querySelectorAll(it)].map((found) => found.textContent), selector);
  }

  // Finds the control whose label begins with `label`, and gives a function that clicks there.
  async aimAt(label) {
    const place = await this.run((label) => {
      const controls = (document.querySelector("dialog:modal") ?? document).querySelectorAll("button, summary");
      const control = [...controls].find((it) => (it.ariaLabel ?? it.textContent).trim().startsWith(label));
      control.scrollIntoView({ block: "nearest" });
      const box = control.getBoundingClientRect();
      return { x: box.x + box.width / 2, y: box.y + box.height / 2, button: "left", clickCount: 1 };
    }, label);
    return () => Promise.all(
      ["mousePressed", "mouseReleased"].map((type) => this.send("Input.dispatchMouseEvent", { type, ...place })),
    );
  }

  async click(label) {
    await (await this.aimAt(label))();
    await this.settle();
  }

  async enterList(header, rows) {
    await this.click("Stage a list");
    await this.run((text) => {
      const field = Object.assign(document.querySelector("textarea"), { value: text });
      field.dispatchEvent(new Event("input", { bubbles: true }));
    }, [header, ...rows].join("\n"));
    await this.settle();
  }

  async stageList(header, rows) {
    await this.enterList(header, rows);
    await this.click("Stage");
  }

  // Stops the page's thread as long work would, either now or at the window's next `event`. The
  // `stopped` that it gives is a promise of a function that lets the page go on.
  async stop(event) {
    const stopped = once(this.server, "hold").then(([response]) => () => response.end());
    await this.run((event) => {
      const stop = () => {
        const request = new XMLHttpRequest();
        request.open("GET", "/hold", false);
        request.send();
      };
      if (event) addEventListener(event, stop, { once: true });
      else setTimeout(stop, 50);
    }, event);
    return { stopped };
  }

  // Clicks `label` while the page is stopped. It stops before the steps in `meanwhile`, or if
  // there's an `event`, once those have caused it.
  async clickWhileBusy(label, meanwhile, event) {
    const click = await this.aimAt(label);
    const { stopped } = await this.stop(event);
    if (!event) await stopped;
    await meanwhile();
    const goOn = await stopped;
    const clicked = click();

    // Nothing says when the click has reached the page's queue.
    await sleep(1000);
    goOn();
    await clicked;
    await this.settle();
  }
}
