// Serves a built site on the loopback address, and opens it in a Chromium whose frames come only
// when they're asked for.
import { spawn } from "node:child_process";
import { once } from "node:events";
import { mkdtempSync, readFileSync, rmSync } from "node:fs";
import { createServer } from "node:http";
import { tmpdir } from "node:os";
import { extname, join } from "node:path";

const types = { ".html": "text/html", ".js": "text/javascript", ".css": "text/css" };

// This runs in the page, before the page's own script.
function holdFrames() {
  let waiting = new Map(), lastId = 0, now = 0;
  window.requestAnimationFrame = (callback) => (waiting.set(++lastId, callback), lastId);
  window.cancelAnimationFrame = (id) => waiting.delete(id);
  window.showFrame = async (ms) => {
    const due = waiting;
    waiting = new Map();
    now += ms;
    for (const callback of due.values()) callback(now);
    await new Promise((done) => setTimeout(done));
  };
}

export async function withPage(site, play) {
  const server = createServer((request, response) => {
    const path = join(site, request.url === "/" ? "index.html" : request.url);
    try {
      const body = readFileSync(path);
      response.writeHead(200, { "content-type": types[extname(path)] ?? "image/svg+xml" }).end(body);
    } catch {
      response.writeHead(404).end();
    }
  });
  await once(server.listen(0, "127.0.0.1"), "listening");

  // Root can't have Chromium's sandbox.
  const profile = mkdtempSync(join(tmpdir(), "bucket-line-"));
  const flags = ["--headless", "--remote-debugging-pipe", "--mute-audio", "--window-size=1500,1400"];
  if (process.getuid() === 0) flags.push("--no-sandbox");
  const browser = spawn(process.env.CHROME_PATH ?? "chromium", [...flags, `--user-data-dir=${profile}`], {
    stdio: ["ignore", "ignore", "ignore", "pipe", "pipe"],
    timeout: 300_000,
  });
  const closed = once(browser, "close");
  const call = connect(browser);

  try {
    const { targetId } = await call("Target.createTarget", { url: "about:blank" });
    const { sessionId } = await call("Target.attachToTarget", { targetId, flatten: true });
    const send = (method, params) => call(method, params, sessionId);
    const run = async (code, ...args) => {
      const expression = `(${code})(...${JSON.stringify(args)})`;
      const reply = await send("Runtime.evaluate", { expression, awaitPromise: true, returnByValue: true });
      if (reply.exceptionDetails) throw new Error(reply.result.description);
      return reply.result.value;
    };

    await send("Page.enable");
    await send("Page.addScriptToEvaluateOnNewDocument", { source: `(${holdFrames})()` });
    await send("Page.navigate", { url: `http://127.0.0.1:${server.address().port}/` });
    while (!(await run(() => document.querySelector(".room .tag") !== null)));
    return await play({ send, run });
  } finally {
    await call("Browser.close").catch(() => {});
    await closed;
    server.close();
    rmSync(profile, { recursive: true, force: true, maxRetries: 5 });
  }
}

// Chromium's protocol is JSON, with a zero byte after each message.
function connect(browser) {
  const pending = new Map();
  let lastId = 0, unread = "";
  browser.stdio[4].setEncoding("utf8").on("data", (text) => {
    const messages = (unread + text).split("\0");
    unread = messages.pop();
    for (const message of messages.map((json) => JSON.parse(json))) pending.get(message.id)?.(message);
  });
  browser.on("close", () => pending.forEach((settle) => settle({ error: { message: "Chromium closed" } })));

  return (method, params, sessionId) => new Promise((resolve, reject) => {
    pending.set(++lastId, ({ error, result }) => (error ? reject(new Error(error.message)) : resolve(result)));
    browser.stdio[3].write(JSON.stringify({ id: lastId, method, params, sessionId }) + "\0");
  });
}
