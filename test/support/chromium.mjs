// Drives the built site in Chromium, for what a page test can't do, such as setting the browser's
// font size.
import { spawn } from "node:child_process";
import { mkdtempSync, readFileSync, rmSync } from "node:fs";
import { createServer } from "node:http";
import { tmpdir } from "node:os";
import { extname, join } from "node:path";
import { setTimeout as sleep } from "node:timers/promises";

export { sleep };

const types = { ".html": "text/html", ".js": "text/javascript", ".svg": "image/svg+xml" };

function serve(folder) {
  const server = createServer((request, response) => {
    const file = join(folder, request.url === "/" ? "index.html" : request.url);
    try {
      response.setHeader("content-type", types[extname(file)] ?? "application/octet-stream");
      response.end(readFileSync(file));
    } catch {
      response.writeHead(404).end();
    }
  });

  return new Promise(done => server.listen(0, "127.0.0.1", () => done(server)));
}

// Gives a function that sends one command of the DevTools protocol, and waits for its result.
function connect(browser) {
  const waiting = new Map();
  let lastId = 0, unread = "";
  browser.stdio[4].setEncoding("utf8").on("data", text => {
    const messages = (unread + text).split("\0");
    unread = messages.pop();
    for (const message of messages.map(it => JSON.parse(it))) waiting.get(message.id)?.(message);
  });

  return async (method, params, sessionId) => {
    const id = ++lastId;
    browser.stdio[3].write(JSON.stringify({ id, method, params, sessionId }) + "\0");
    const { result, error } = await new Promise(done => waiting.set(id, done));
    if (error) throw new Error(`${method}: ${error.message}`);
    return result;
  };
}

class Tab {
  constructor(send, address) {
    this.send = send;
    this.address = address;
  }

  // Calls a function in the page. It sees only its arguments.
  async run(code, ...values) {
    const { result, exceptionDetails } = await this.send("Runtime.evaluate", {
      expression: `(${code})(...${JSON.stringify(values)})`,
      awaitPromise: true,
      returnByValue: true,
    });

    if (exceptionDetails) throw new Error(exceptionDetails.exception.description);
    return result.value;
  }

  // Opens the page with just these texts in its storage.
  async visit(stored = {}) {
    await this.send("Page.navigate", { url: `${this.address}/icon.svg` });
    await this.run(texts => { localStorage.clear(); Object.assign(localStorage, texts); }, stored);
    await this.send("Page.navigate", { url: this.address });
    while (!(await this.run(() => !!document.querySelector("#stage")))) await sleep(20);
  }

  async setWindow(fontSize, width, height) {
    await this.send("Page.setFontSizes", { fontSizes: { standard: fontSize } });
    await this.send("Emulation.setDeviceMetricsOverride", {
      width, height, deviceScaleFactor: 1, mobile: false,
    });
  }

  mouse(type, { x, y }) {
    return this.send("Input.dispatchMouseEvent", { type, x, y, button: "left", clickCount: 1 });
  }

  async clickAt(point) {
    await this.mouse("mousePressed", point);
    await this.mouse("mouseReleased", point);
  }

  // Scrolls to a button and clicks its middle, unless something else is there.
  async click(label) {
    await this.clickAt(await this.run(label => {
      const button = [...document.querySelectorAll("button")].find(it => it.textContent === label);
      button.scrollIntoView({ block: "nearest" });
      const box = button.getBoundingClientRect();
      const [x, y] = [box.x + box.width / 2, box.y + box.height / 2];
      if (!button.contains(document.elementFromPoint(x, y))) throw new Error(`${label} is hidden`);
      return { x, y };
    }, label));
  }
}

export async function withTab(work, site = process.env.SITE) {
  const server = await serve(site);
  const profile = mkdtempSync(join(tmpdir(), "googly-"));
  const browser = spawn(
    process.env.CHROME ?? process.env.CHROME_PATH ?? "chromium",
    ["--headless", "--no-sandbox", "--remote-debugging-pipe", `--user-data-dir=${profile}`],
    { stdio: ["ignore", "ignore", "ignore", "pipe", "pipe"], timeout: 300_000 },
  );

  const [send, exit] = [connect(browser), new Promise(done => browser.on("exit", done))];
  server.unref();
  try {
    const { targetId } = await send("Target.createTarget", { url: "about:blank" });
    const { sessionId } = await send("Target.attachToTarget", { targetId, flatten: true });
    const address = `http://127.0.0.1:${server.address().port}`;
    await work(new Tab((method, params) => send(method, params, sessionId), address));
  } finally {
    send("Browser.close");
    await exit;
    rmSync(profile, { recursive: true, maxRetries: 5 });
  }
}
