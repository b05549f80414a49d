// Opens the built site in Chromium, for what a page test can't do: change the browser's own
// settings, and ask what's under thousands of points.
import { spawn } from "node:child_process";
import { once } from "node:events";
import { mkdtemp, readFile, rm } from "node:fs/promises";
import { createServer } from "node:http";
import { tmpdir } from "node:os";
import { extname, join } from "node:path";
import { setTimeout as sleep } from "node:timers/promises";

const types = { ".html": "text/html", ".js": "text/javascript", ".svg": "image/svg+xml" };

async function serveSite() {
  const server = createServer(async (request, response) => {
    const path = new URL(request.url, "http://site").pathname.replace(/^\/$/, "/index.html");
    const body = await readFile(join(process.env.SITE, path)).catch(() => null);
    response.writeHead(body ? 200 : 404, { "content-type": types[extname(path)] ?? "text/plain" });
    response.end(body);
  });
  await once(server.listen(0, "127.0.0.1"), "listening");
  return server;
}

// Gives a function that sends a command of the DevTools protocol, and waits for its answer.
function connect(chromium) {
  const waiting = [];
  let unread = "";
  chromium.stdio[4].setEncoding("utf8").on("data", (text) => {
    const messages = (unread + text).split("\0");
    unread = messages.pop();
    for (const message of messages.map((json) => JSON.parse(json))) waiting[message.id]?.(message);
  });

  return (method, params, sessionId) => new Promise((resolve, reject) => {
    const id = waiting.length;
    waiting.push(({ error, result }) => (error ? reject(Error(error.message)) : resolve(result)));
    chromium.stdio[3].write(JSON.stringify({ id, method, params, sessionId }) + "\0");
  });
}

// A save of course 1, with swings as [aim, strength] and lists as in "1122 322".
export function saved(swings, lists, isBorrowed = false) {
  const [first, second, third] = swings.map(([aim, strength]) => ({ aim, strength }));
  const plans = Array.from({ length: 9 }, (_, hole) => [...(lists.split(" ")[hole] ?? "")].map(Number));
  const round = { swings: { first, second, third }, plans, is_borrowed: isBorrowed };
  return JSON.stringify({ rounds: [[1, round]] });
}

export const startingSwings = [[30, 30], [150, 45], [270, 60]];
export const the43 = "1122 322 11113 222113 12121 11121 1311 11233 323133";

function tabOf(send, address) {
  // Calls a function in the page, where it sees nothing of this script but its arguments.
  async function run(code, ...values) {
    const expression = `(${code})(...${JSON.stringify(values)})`;
    const answer = await send("Runtime.evaluate", { expression, awaitPromise: true, returnByValue: true });
    if (answer.exceptionDetails) throw Error(answer.exceptionDetails.exception.description);
    return answer.result.value;
  }

  async function visit(path, selector) {
    await send("Page.navigate", { url: address + path });
    while (!(await run((wanted) => document.querySelector(wanted) !== null, selector))) await sleep(50);
  }

  return {
    send,
    run,

    async open(rounds = saved(startingSwings, "")) {
      await visit("/icon.svg", "svg:root");
      await run((text) => (localStorage.clear(), localStorage.setItem("rounds", text)), rounds);
      await visit("/", ".game");
    },

    // `font` is the browser's default font size, in pixels.
    async resize({ width, height, font = 16, touch = false }) {
      await send("Page.setFontSizes", { fontSizes: { standard: font } });
      await send("Emulation.setTouchEmulationEnabled", { enabled: touch });
      await send("Emulation.setDeviceMetricsOverride", { width, height, deviceScaleFactor: 1, mobile: touch });
      await run(() => new Promise((done) => requestAnimationFrame(() => requestAnimationFrame(done))));
    },

    // Motion is always reduced, so that nothing is measured halfway through a move.
    setMedia(features) {
      const all = Object.entries({ "prefers-reduced-motion": "reduce", ...features });
      return send("Emulation.setEmulatedMedia", { features: all.map(([name, value]) => ({ name, value })) });
    },
  };
}

// Runs `check(tab, report)`. The script fails if it reports any fault, as `report(where, faults)`.
export async function inChromium(check) {
  const server = await serveSite();
  const profile = await mkdtemp(join(tmpdir(), "three-strokes-"));
  const flags = ["--headless", "--remote-debugging-pipe", `--user-data-dir=${profile}`];
  if (process.getuid?.() === 0) flags.push("--no-sandbox"); // Root can't have Chromium's sandbox.
  const chromium = spawn(process.env.CHROME_PATH ?? "chromium", flags, {
    stdio: ["ignore", "ignore", "ignore", "pipe", "pipe"],
  });
  const hasClosed = once(chromium, "close");
  const send = connect(chromium);

  try {
    const { targetId } = await send("Target.createTarget", { url: "about:blank" });
    const { sessionId } = await send("Target.attachToTarget", { targetId, flatten: true });
    const tab = tabOf((method, params) => send(method, params, sessionId), `http://127.0.0.1:${server.address().port}`);
    await tab.setMedia({});
    await check(tab, (where, faults) => {
      for (const fault of faults) {
        console.error(`${JSON.stringify(where)}: ${fault}`);
        process.exitCode = 1;
      }
    });
  } finally {
    send("Browser.close");
    await hasClosed;
    server.close();
    await rm(profile, { recursive: true, force: true, maxRetries: 5 });
  }
}
