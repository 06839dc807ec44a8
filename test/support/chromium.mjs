// Drives the built site in a whole Chromium, for what a page test's tabs don't have: a back/forward
// cache and a graphics process.
import { spawn } from "node:child_process";
import { mkdtempSync, readFile, rmSync } from "node:fs";
import { createServer } from "node:http";
import { tmpdir } from "node:os";
import { extname, join } from "node:path";
import { setTimeout as sleep } from "node:timers/promises";

export { sleep };

const contentTypes = { ".html": "text/html", ".js": "text/javascript", ".css": "text/css" };

// Real time passes here, so this allows for a busy machine.
export async function until(what, condition) {
  const deadline = Date.now() + 60_000;
  while (!(await condition())) {
    if (Date.now() > deadline) throw new Error(`timed out waiting until ${what}`);
    await sleep(50);
  }
}

async function serveSite() {
  const server = createServer((request, response) => {
    const path = new URL(request.url, "http://site").pathname.replace(/\/$/, "/index.html");
    readFile(join(process.env.SITE, path), (error, body) => {
      response.writeHead(error ? 404 : 200, { "content-type": contentTypes[extname(path)] ?? "" });
      response.end(body);
    });
  });
  await new Promise((resolve) => server.listen(0, "127.0.0.1", resolve));
  return server;
}

// Returns a function that sends a DevTools command, and gives its result.
function connect(chromium) {
  const [input, output, pending] = [chromium.stdio[3], chromium.stdio[4], new Map()];
  let lastId = 0, unread = "";
  output.setEncoding("utf8").on("data", (text) => {
    const messages = (unread + text).split("\0");
    unread = messages.pop();
    for (const message of messages.map((json) => JSON.parse(json))) pending.get(message.id)?.(message);
  });
  return async (method, params = {}, sessionId = undefined) => {
    const id = ++lastId;
    input.write(JSON.stringify({ id, method, params, sessionId }) + "\0");
    const { result, error } = await new Promise((resolve) => pending.set(id, resolve));
    if (error) throw new Error(`${method}: ${error.message}`);
    return result;
  };
}

// Each tab has a window of its own, so that they all get frames.
async function openTab(send, origin) {
  const { targetId } = await send("Target.createTarget", { url: "about:blank", newWindow: true });
  const { sessionId } = await send("Target.attachToTarget", { targetId, flatten: true });
  const tab = {
    send: (method, params) => send(method, params, sessionId),
    close: () => tab.send("Page.close"),
    async run(expression) {
      const answer = await tab.send("Runtime.evaluate", { expression, returnByValue: true, awaitPromise: true });
      if (answer.exceptionDetails) throw new Error(`${expression}: ${answer.result.description}`);
      return answer.result.value;
    },
    texts: (selector) => tab.run(`[...document.querySelectorAll("${selector}")].map((it) => it.textContent)`),
    click: (label) => tab.run(`[...document.querySelectorAll("button")]
      .find((it) => (it.ariaLabel ?? it.textContent) == "${label}").click()`),
    // Takes a step that changes the page, and waits for the next one to show.
    async navigate(step) {
      const before = await tab.run("performance.timeOrigin");
      await step();
      const isShown = `performance.timeOrigin != ${before} && document.querySelector("canvas") != null`;
      await until("the page shows", () => tab.run(isShown).catch(() => false));
    },
    visit: (path) => tab.navigate(() => tab.send("Page.navigate", { url: origin + path })),
    reload: () => tab.navigate(() => tab.send("Page.reload")),
    back: () => tab.navigate(() => tab.run("history.back()")),
  };
  await tab.visit("/");
  return tab;
}

// Runs a test in a browser that has nothing saved.
export async function inChromium(flags, test) {
  const [server, profile] = [await serveSite(), mkdtempSync(join(tmpdir(), "mound-"))];
  const chromium = spawn(
    process.env.CHROME_PATH ?? "chromium",
    ["--headless", "--no-sandbox", "--remote-debugging-pipe", `--user-data-dir=${profile}`, ...flags],
    { stdio: ["ignore", "ignore", "ignore", "pipe", "pipe"] },
  );
  const hasExited = new Promise((resolve) => chromium.on("close", resolve));
  const send = connect(chromium);
  try {
    await test({ send, openTab: () => openTab(send, `http://127.0.0.1:${server.address().port}`) });
  } finally {
    send("Browser.close");
    await hasExited;
    server.close();
    rmSync(profile, { recursive: true, force: true, maxRetries: 5 });
  }
}
