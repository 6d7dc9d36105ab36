// Drives the built site in Chromium, for the browser settings that Stet's page tests can't change.
import { spawn } from "node:child_process";
import { once } from "node:events";
import { mkdtempSync, readFileSync, rmSync } from "node:fs";
import { createServer } from "node:http";
import { tmpdir } from "node:os";
import { extname, join } from "node:path";

const types = { ".html": "text/html", ".js": "text/javascript", ".css": "text/css", ".svg": "image/svg+xml" };

async function serveSite() {
  const server = createServer((request, response) => {
    const path = new URL(request.url, "http://site").pathname.replace(/\/$/, "/index.html");
    try {
      const body = readFileSync(join(process.env.SITE, path));
      response.writeHead(200, { "content-type": types[extname(path)] ?? "text/plain" }).end(body);
    } catch {
      response.writeHead(404).end();
    }
  });
  await once(server.listen(0, "127.0.0.1"), "listening");
  return server;
}

// Returns a function that sends a command of the DevTools protocol, and waits for its result.
function connect(chromium) {
  const waiting = new Map();
  let lastId = 0, unread = "";
  chromium.stdio[4].setEncoding("utf8").on("data", text => {
    const messages = (unread + text).split("\0");
    unread = messages.pop();
    for (const message of messages.map(it => JSON.parse(it))) waiting.get(message.id)?.(message);
  });

  return (method, params = {}, sessionId) => new Promise((resolve, reject) => {
    const id = ++lastId;
    waiting.set(id, ({ result, error }) => {
      waiting.delete(id);
      error ? reject(new Error(`${method}: ${error.message}`)) : resolve(result);
    });
    chromium.stdio[3].write(JSON.stringify({ id, method, params, sessionId }) + "\0");
  });
}

class Tab {
  constructor(send, origin) { Object.assign(this, { send, origin }); }

  // Calls a function in the page, and returns what it does.
  async run(code, ...values) {
    const expression = `(${code})(...${JSON.stringify(values)})`;
    const { result, exceptionDetails } =
      await this.send("Runtime.evaluate", { expression, awaitPromise: true, returnByValue: true });
    if (exceptionDetails) throw new Error(exceptionDetails.exception.description);
    return result.value;
  }

  // One frame lays the page out, and the next shows what it did on measuring itself.
  settle() {
    return this.run(async () => {
      for (const _ of [1, 2]) await new Promise(requestAnimationFrame);
      for (const animation of document.getAnimations()) animation.finish();
    });
  }

  async visit(address) {
    await this.send("Page.navigate", { url: this.origin + address });
    while (!await this.run(() => document.querySelector(".piece") !== null)) await this.settle();
  }

  async resize(width, height) {
    await this.send("Emulation.setDeviceMetricsOverride", { width, height, deviceScaleFactor: 1, mobile: false });
    await this.settle();
  }

  // Keys have the browser's names, and are parted by spaces.
  async press(keys) {
    const codes = { Escape: 27, Tab: 9 };
    for (const key of keys.trim().split(" ")) {
      for (const type of ["keyDown", "keyUp"]) {
        await this.send("Input.dispatchKeyEvent", { type, key, windowsVirtualKeyCode: codes[key] });
      }
    }

    await this.settle();
  }

  // Scrolls to an element, and clicks whatever is then at its middle.
  async click(selector) {
    const point = await this.run(selector => {
      const element = document.querySelector(selector);
      element.scrollIntoView({ block: "nearest" });
      const box = element.getBoundingClientRect();
      return { x: box.x + box.width / 2, y: box.y + box.height / 2 };
    }, selector);

    for (const type of ["mousePressed", "mouseReleased"]) {
      await this.send("Input.dispatchMouseEvent", { type, ...point, button: "left", clickCount: 1 });
    }

    await this.settle();
  }
}

// Calls `check(open, report)`, and fails the script if it reports any fault. Each tab that `open`
// makes has nothing saved.
export async function inChromium(check) {
  const server = await serveSite();
  const profile = mkdtempSync(join(tmpdir(), "bent-wire-"));
  const flags = ["--headless", "--remote-debugging-pipe", "--mute-audio", `--user-data-dir=${profile}`];

  // Chromium won't start its sandbox for root.
  if (process.getuid() === 0) flags.push("--no-sandbox");
  const chromium = spawn(process.env.CHROME_PATH ?? "chromium", flags, {
    stdio: ["ignore", "ignore", "ignore", "pipe", "pipe"],
  });
  const send = connect(chromium);

  async function open(address, { textSize = 16, media = {}, hasTouch = false } = {}) {
    const { browserContextId } = await send("Target.createBrowserContext");
    const { targetId } = await send("Target.createTarget", { url: "about:blank", browserContextId });
    const { sessionId } = await send("Target.attachToTarget", { targetId, flatten: true });
    const tab = new Tab(
      (method, params) => send(method, params, sessionId),
      `http://127.0.0.1:${server.address().port}`,
    );

    tab.close = () => send("Target.disposeBrowserContext", { browserContextId });
    const features = Object.entries({ "prefers-reduced-motion": "reduce", ...media });
    await tab.send("Emulation.setEmulatedMedia", { features: features.map(([name, value]) => ({ name, value })) });
    await tab.send("Emulation.setTouchEmulationEnabled", { enabled: hasTouch });
    await tab.send("Page.setFontSizes", { fontSizes: { standard: textSize } });
    await tab.resize(1280, 800);
    await tab.visit(address);
    return tab;
  }

  function report(where, faults) {
    for (const fault of new Set(faults)) {
      console.log(`${where}: ${fault}`);
      process.exitCode = 1;
    }
  }

  try {
    await check(open, report);
  } finally {
    await Promise.all([once(chromium, "exit"), send("Browser.close")]);
    server.close();
    rmSync(profile, { recursive: true, force: true, maxRetries: 5 });
  }
}
