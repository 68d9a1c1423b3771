// Serves the built page and opens it in Chromium, for the scripts beside this file.
import assert from "node:assert/strict";
import { spawn } from "node:child_process";
import { once } from "node:events";
import { existsSync, mkdtempSync, readFileSync, rmSync } from "node:fs";
import { createServer } from "node:http";
import { tmpdir } from "node:os";
import { extname, join } from "node:path";

const types = { ".html": "text/html", ".js": "text/javascript", ".css": "text/css" };
const server = createServer((request, response) => {
  const { pathname } = new URL(request.url, "http://localhost");
  const file = join(process.env.SITE, pathname === "/" ? "index.html" : pathname);
  if (!existsSync(file)) return response.writeHead(404).end();
  response.writeHead(200, { "content-type": types[extname(file)] ?? "application/octet-stream" });
  response.end(readFileSync(file));
});

// This browser only opens our own page, and can't have a sandbox where the tests run as root.
const profile = mkdtempSync(join(tmpdir(), "print-"));
const browser = spawn(
  process.env.CHROME_PATH ?? "chromium",
  ["--headless", "--no-sandbox", "--remote-debugging-pipe", `--user-data-dir=${profile}`],
  { stdio: ["ignore", "ignore", "ignore", "pipe", "pipe"], timeout: 120_000 },
);

// Chromium's debugging protocol is JSON, with a zero byte after each message.
const waiting = new Map();
let unread = "";
browser.stdio[4].setEncoding("utf8").on("data", (text) => {
  const messages = (unread + text).split("\0");
  unread = messages.pop();
  for (const message of messages) {
    const reply = JSON.parse(message);
    waiting.get(reply.id)?.(reply);
  }
});

const closed = once(browser, "close");

async function call(method, params, sessionId) {
  const id = waiting.size + 1;
  const answered = new Promise((resolve) => waiting.set(id, resolve));
  browser.stdio[3].write(JSON.stringify({ id, method, params, sessionId }) + "\0");
  const reply = await Promise.race([answered, closed.then(() => ({ error: "Chromium stopped" }))]);
  assert.equal(reply.error, undefined);
  return reply.result;
}

// A place is [right, above] in millimeters from the mark, as in the page tests.
const savedStroke = (places) => ({
  dots: places.map(([right, above]) => ({ x: 1200 + right, y: 1560 - above })),
});

// Returns a function that calls the new tab, once that shows the page. Each tab has its own storage.
// Any lines are saved in the first version's form, for the reason that helpers/page.tests gives.
export async function open({ lines, width }) {
  const { browserContextId } = await call("Target.createBrowserContext");
  const { targetId } = await call("Target.createTarget", { url: "about:blank", browserContextId });
  const { sessionId } = await call("Target.attachToTarget", { targetId, flatten: true });
  const tab = (method, params) => call(method, params, sessionId);
  const strokes = lines?.map(savedStroke);
  const suitcase = { width, depth: 350 };
  const saved = { strokes: JSON.stringify(strokes), suitcase: JSON.stringify(suitcase) };
  await tab("Page.enable");
  const screen = { width: 1400, height: 900, deviceScaleFactor: 1, mobile: false };
  await tab("Emulation.setDeviceMetricsOverride", screen);
  await tab("Page.addScriptToEvaluateOnNewDocument", {
    source: `Object.assign(localStorage, ${JSON.stringify(saved)})`,
  });
  await tab("Page.navigate", { url: `http://127.0.0.1:${server.address().port}/` });
  while (!(await valueOf(tab, `document.querySelector(".totals") !== null`)));
  return tab;
}

export function setTheme(tab, forcedColors, scheme) {
  const features = [
    { name: "forced-colors", value: forcedColors },
    { name: "prefers-color-scheme", value: scheme },
  ];
  return tab("Emulation.setEmulatedMedia", { features });
}

export async function valueOf(tab, expression) {
  const reply = await tab("Runtime.evaluate", { expression, returnByValue: true });
  assert.equal(reply.exceptionDetails, undefined);
  return reply.result.value;
}

export const textsOf = (tab, selector) =>
  valueOf(tab, `[...document.querySelectorAll("${selector}")].map((it) => it.textContent)`);

export async function withChromium(steps) {
  try {
    await once(server.listen(0, "127.0.0.1"), "listening");
    await steps();
  } finally {
    server.close();
    await call("Browser.close").catch(() => browser.kill());
    await closed;
    rmSync(profile, { recursive: true, force: true, maxRetries: 5 });
  }
}
