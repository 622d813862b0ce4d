// Opens the built site in Chromium, for what a page test can't do. That has no sheets of paper, no
// wide fingertip, no right button to drag with, no window to leave and no clipboard that refuses.
import { spawn } from "node:child_process";
import { once } from "node:events";
import fs from "node:fs";
import http from "node:http";
import os from "node:os";
import path from "node:path";

const subjects = ["seahorse", "wreck", "octopus", "nudibranch", "manta", "turtle", "clownfish", "jellyfish"];
const types = { ".html": "text/html", ".js": "text/javascript", ".css": "text/css", ".svg": "image/svg+xml" };

// Each row is a stop's swim, stay and depth.
export function planOf(rows, lastSwim) {
  const stops = rows.map(([swim, minutes, depth], id) => ({ id, subject: subjects[id], depth, swim, minutes }));
  return { stops, last_swim: lastSwim };
}

function serve(request, response) {
  const file = path.join(process.env.SITE, request.url === "/" ? "index.html" : request.url);
  if (!fs.existsSync(file)) return response.writeHead(404).end();
  response.writeHead(200, { "content-type": types[path.extname(file)] }).end(fs.readFileSync(file));
}

// Returns a function that sends a command of the DevTools protocol, and gives its result.
function connect(browser) {
  const waiting = [];
  let unread = "";
  browser.stdio[4].setEncoding("utf8").on("data", (text) => {
    const messages = (unread + text).split("\0");
    unread = messages.pop();
    for (const message of messages.map((it) => JSON.parse(it))) waiting[message.id]?.(message);
  });

  return (method, params, sessionId) => new Promise((resolve, reject) => {
    const id = waiting.length;
    waiting.push(({ error, result }) => (error ? reject(Error(`${method}: ${error.message}`)) : resolve(result)));
    browser.stdio[3].write(JSON.stringify({ id, method, params, sessionId }) + "\0");
  });
}

async function openTab(command, url) {
  const { targetId } = await command("Target.createTarget", { url: "about:blank" });
  const { sessionId } = await command("Target.attachToTarget", { targetId, flatten: true });
  const send = (method, params) => command(method, params, sessionId);

  // Calls a function in the page.
  async function run(code, ...values) {
    const expression = `(${code})(...${JSON.stringify(values)})`;
    const reply = await send("Runtime.evaluate", { expression, returnByValue: true, awaitPromise: true });
    if (reply.exceptionDetails) throw Error(reply.exceptionDetails.exception.description);
    return reply.result.value;
  }

  const drawn = () => run(() => new Promise((done) => requestAnimationFrame(() => requestAnimationFrame(done))));

  async function load() {
    await send("Page.navigate", { url });
    while (!(await run(() => document.readyState === "complete" && !!document.querySelector(".chart"))));
    await drawn();
  }

  // With no plan, it's a first visit.
  async function show(plan, width) {
    const mobile = width < 500;
    await send("Emulation.setDeviceMetricsOverride", { width, height: 1200, deviceScaleFactor: 1, mobile });
    await send("Emulation.setTouchEmulationEnabled", { enabled: mobile });
    await run(() => localStorage.clear());
    if (plan) await run((text) => localStorage.setItem("plan", text), JSON.stringify(plan));
    await load();
  }

  const middleOf = (selector) => run((it) => {
    const box = document.querySelector(it).getBoundingClientRect();
    return { x: box.x + box.width / 2, y: box.y + box.height / 2 };
  }, selector);

  async function mouse(type, spot, how) {
    await send("Input.dispatchMouseEvent", { type, ...spot, button: "left", clickCount: 1, ...how });
    await drawn();
  }

  await load();
  return { send, run, drawn, show, middleOf, mouse };
}

export async function withTab(steps) {
  const server = http.createServer(serve).listen(0, "127.0.0.1");
  await once(server, "listening");
  const url = `http://127.0.0.1:${server.address().port}/`;
  const profile = fs.mkdtempSync(path.join(os.tmpdir(), "photo-dive-"));
  const browser = spawn(
    process.env.CHROME ?? process.env.CHROME_PATH ?? "chromium",
    ["--headless", "--no-sandbox", "--remote-debugging-pipe", `--user-data-dir=${profile}`],
    { stdio: ["ignore", "ignore", "ignore", "pipe", "pipe"], timeout: 300_000 },
  );

  const command = connect(browser);
  const closed = once(browser, "close");
  try {
    const cutShort = closed.then(() => Promise.reject(Error("Chromium ended before the test did")));
    await Promise.race([openTab(command, url).then(steps), cutShort]);
  } finally {
    server.close();
    command("Browser.close");
    await closed;
    fs.rmSync(profile, { recursive: true, force: true, maxRetries: 5 });
  }
}
