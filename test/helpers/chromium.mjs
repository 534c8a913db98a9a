// Serves the built site on the loopback address, and opens it in Chromium.
import { spawn } from "node:child_process";
import { once } from "node:events";
import { existsSync } from "node:fs";
import { mkdtemp, readFile, rm } from "node:fs/promises";
import { createServer } from "node:http";
import { tmpdir } from "node:os";
import { delimiter, extname, join } from "node:path";

const types = { ".html": "text/html", ".js": "text/javascript", ".css": "text/css", ".svg": "image/svg+xml" };

// Calls `use` with a tab, and stops the browser and the server however that ends.
export async function withTab(use) {
  const program = findChromium();
  const server = await serve(process.env.SITE, process.env.PORT);
  const profile = await mkdtemp(join(tmpdir(), "ring-station-"));

  // Chromium's sandbox won't start for root, and it only opens this project's own page.
  const flags = ["--headless", "--no-sandbox", "--remote-debugging-pipe", "--force-color-profile=srgb"];
  const browser = spawn(program, [...flags, `--user-data-dir=${profile}`], {
    stdio: ["ignore", "ignore", "ignore", "pipe", "pipe"],
    timeout: 600_000,
  });
  const closed = once(browser, "close");

  try {
    await use(await openTab(connect(browser), `http://127.0.0.1:${server.address().port}`));
  } finally {
    browser.kill();
    await closed;
    server.close();
    await rm(profile, { recursive: true, force: true, maxRetries: 5 });
  }
}

// It's looked for in the same places as for Stet's page tests.
function findChromium() {
  const names = ["chrome-headless-shell", "chromium", "chromium-browser", "google-chrome"];
  const onPath = names.flatMap(name => process.env.PATH.split(delimiter).map(folder => join(folder, name)));
  const found = process.env.CHROME || process.env.CHROME_PATH || onPath.find(existsSync);
  if (!found) throw new Error("Put Chromium on PATH, or name it in CHROME_PATH.");
  return found;
}

async function serve(site, port) {
  const server = createServer(async (request, response) => {
    const { pathname } = new URL(request.url, "http://127.0.0.1");
    const file = join(site, pathname === "/" ? "index.html" : pathname);
    if (!existsSync(file)) return response.writeHead(404).end();
    response.writeHead(200, { "content-type": types[extname(file)] ?? "application/octet-stream" });
    response.end(await readFile(file));
  });

  await once(server.listen(port, "127.0.0.1"), "listening");
  return server;
}

// Returns a function that sends a command of the DevTools protocol, and waits for its answer.
function connect(browser) {
  const waiting = new Map();
  let lastId = 0, unread = "";

  browser.stdio[4].setEncoding("utf8").on("data", text => {
    const messages = text.split("\0");
    messages[0] = unread + messages[0];
    unread = messages.pop();
    for (const { id, result, error } of messages.map(message => JSON.parse(message))) {
      if (error) waiting.get(id)?.reject(new Error(error.message));
      else waiting.get(id)?.resolve(result);
    }
  });
  browser.on("exit", () => waiting.forEach(({ reject }) => reject(new Error("Chromium stopped."))));

  return (method, params, sessionId) => new Promise((resolve, reject) => {
    waiting.set(++lastId, { resolve, reject });
    browser.stdio[3].write(`${JSON.stringify({ id: lastId, method, params, sessionId })}\0`);
  });
}

async function openTab(sendToBrowser, origin) {
  const { targetId } = await sendToBrowser("Target.createTarget", { url: "about:blank" });
  const { sessionId } = await sendToBrowser("Target.attachToTarget", { targetId, flatten: true });
  const send = (method, params) => sendToBrowser(method, params, sessionId);

  // Runs a function in the page. It can't use anything from outside itself, but for its arguments.
  async function run(code, ...values) {
    const expression = `(${code})(...${JSON.stringify(values)})`;
    const answer = await send("Runtime.evaluate", { expression, awaitPromise: true, returnByValue: true });
    if (answer.exceptionDetails) throw new Error(answer.exceptionDetails.exception.description);
    return answer.result.value;
  }

  // The page's content policy would refuse the pictures and styles that a test gives it.
  await send("Page.enable");
  await send("Page.setBypassCSP", { enabled: true });
  return { send, run, visit: address => send("Page.navigate", { url: origin + address }) };
}
