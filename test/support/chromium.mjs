// Opens the built site in a Chromium of its own, for the few steps that test_tabs can't take.
import { spawn } from "node:child_process";
import { once } from "node:events";
import fs from "node:fs";
import http from "node:http";
import os from "node:os";
import path from "node:path";
import { setTimeout as sleep } from "node:timers/promises";

const types = { ".html": "text/html", ".js": "text/javascript", ".css": "text/css", ".svg": "image/svg+xml" };

function serve(request, response) {
  const file = path.join(process.env.SITE, request.url === "/" ? "index.html" : request.url);
  if (!fs.existsSync(file)) return response.writeHead(404).end();
  response.writeHead(200, { "content-type": types[path.extname(file)] }).end(fs.readFileSync(file));
}

// Returns a function that sends a DevTools command down Chromium's pipe, and gives its result.
function connect(chromium) {
  const waiting = new Map();
  let unread = "";
  chromium.stdio[4].setEncoding("utf8").on("data", (text) => {
    const messages = (unread + text).split("\0");
    unread = messages.pop();
    for (const message of messages.map((each) => JSON.parse(each))) waiting.get(message.id)?.(message);
  });

  return (method, params, sessionId) => new Promise((resolve, reject) => {
    const id = waiting.size + 1;
    waiting.set(id, ({ result, error }) => error ? reject(Error(`${method}: ${error.message}`)) : resolve(result));
    chromium.stdio[3].write(`${JSON.stringify({ id, method, params, sessionId })}\0`);
  });
}

// Gives false if the condition isn't true within 40 seconds.
export async function becomesTrue(condition) {
  for (const end = Date.now() + 40_000; Date.now() < end; await sleep(50)) {
    if (await condition()) return true;
  }

  return false;
}

class Page {
  constructor(sendToBrowser, sessionId) {
    this.sendToBrowser = sendToBrowser;
    this.send = (method, params) => sendToBrowser(method, params, sessionId);
  }

  async evaluate(expression) {
    const reply = await this.send("Runtime.evaluate", { expression, returnByValue: true, awaitPromise: true });
    if (reply.exceptionDetails) throw Error(reply.exceptionDetails.exception.description);
    return reply.result.value;
  }

  // This waits for the page to be drawn first.
  async read(selector, property) {
    await this.evaluate("new Promise((done) => requestAnimationFrame(() => setTimeout(done)))");
    return this.evaluate(`document.querySelector(${JSON.stringify(selector)}).${property}`);
  }

  text(selector) { return this.read(selector, "textContent"); }

  async middleOf(selector) {
    const box = await this.read(selector, "getBoundingClientRect().toJSON()");
    return { x: box.x + box.width / 2, y: box.y + box.height / 2 };
  }

  // `buttons` has 1 for the left button and 2 for the right, if they're down after this event.
  mouse(type, at, button, buttons) {
    const clickCount = type === "mouseMoved" ? 0 : 1;
    return this.send("Input.dispatchMouseEvent", { type, ...at, button, buttons, clickCount });
  }

  async click(at) {
    await this.mouse("mouseMoved", at, "none", 0);
    await this.mouse("mousePressed", at, "left", 1);
    await this.mouse("mouseReleased", at, "left", 0);
  }

  async press(keys) {
    for (const key of keys) {
      for (const type of ["keyDown", "keyUp"]) await this.send("Input.dispatchKeyEvent", { type, key });
    }
  }
}

// Takes the steps in a fresh browser, whose window is 1280 by 800.
export async function withPage(flags, steps) {
  const server = http.createServer(serve).listen(0, "127.0.0.1");
  await once(server, "listening");
  const profile = fs.mkdtempSync(path.join(os.tmpdir(), "drain-"));
  const chromium = spawn(
    process.env.CHROME_PATH ?? "chromium",
    ["--headless", "--no-sandbox", "--remote-debugging-pipe", `--user-data-dir=${profile}`, ...flags],
    { stdio: ["ignore", "ignore", "ignore", "pipe", "pipe"], timeout: 240_000 },
  );

  const [send, ended] = [connect(chromium), once(chromium, "close")];
  const play = async () => {
    const { targetId } = await send("Target.createTarget", { url: "about:blank" });
    const page = new Page(send, (await send("Target.attachToTarget", { targetId, flatten: true })).sessionId);
    await page.send("Emulation.setDeviceMetricsOverride", { width: 1280, height: 800, deviceScaleFactor: 1, mobile: false });
    await page.send("Page.navigate", { url: `http://127.0.0.1:${server.address().port}/` });
    if (!await becomesTrue(() => page.evaluate(`!!document.querySelector("#floor")`))) throw Error("the page didn't load");
    await steps(page);
  };

  try {
    await Promise.race([play(), ended.then(() => { throw Error("Chromium ended early"); })]);
  } finally {
    // Closing it this way waits for its other processes, which write to the profile too.
    if (chromium.stdio[3].writable) send("Browser.close");
    await ended;
    server.close();
    await fs.promises.rm(profile, { recursive: true, force: true, maxRetries: 10 });
  }
}
