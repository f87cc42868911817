// Opens the built site in Chromium, for what a page test can't see.
import { spawn, spawnSync } from "node:child_process";
import { once } from "node:events";
import { existsSync, mkdtempSync, readFileSync, rmSync } from "node:fs";
import { createServer } from "node:http";
import { tmpdir } from "node:os";
import { extname, join } from "node:path";
import { setTimeout as sleep } from "node:timers/promises";

const types = { ".html": "text/html", ".js": "text/javascript", ".svg": "image/svg+xml" };

async function serve(site) {
  const server = createServer((request, response) => {
    const asked = join(site, new URL(request.url, "http://site").pathname);
    const file = extname(asked) && existsSync(asked) ? asked : join(site, "index.html");
    response.setHeader("content-type", types[extname(file)] ?? "text/plain");
    response.end(readFileSync(file));
  });
  await once(server.listen(0, "127.0.0.1"), "listening");
  return server;
}

function launch(profile) {
  const names = ["chromium", "chromium-browser", "google-chrome", "chrome-headless-shell"];
  const program = [process.env.CHROME_PATH, process.env.CHROME, ...names]
    .find(name => name && spawnSync(name, ["--version"]).status === 0);
  if (!program) throw new Error("Chromium isn't on PATH.");
  const flags = ["--headless", "--remote-debugging-pipe", `--user-data-dir=${profile}`];
  if (process.env.STET_NO_BROWSER_SANDBOX === "1") flags.push("--no-sandbox");

  // Its helpers share its standard error, so with a pipe there, "close" waits for them too.
  const browser = spawn(program, flags, { stdio: ["ignore", "ignore", "pipe", "pipe", "pipe"] });
  browser.stderr.resume();
  return browser;
}

// Returns a function that sends one command of the DevTools protocol, and gives its answer.
function connect(browser) {
  const waiting = new Map();
  let unread = "", sent = 0;
  browser.stdio[4].setEncoding("utf8").on("data", text => {
    const messages = (unread + text).split("\0");
    unread = messages.pop();
    for (const message of messages.map(it => JSON.parse(it))) waiting.get(message.id)?.(message);
  });
  return (method, params = {}, sessionId) => new Promise((resolve, reject) => {
    waiting.set(++sent, ({ result, error }) => error ? reject(error) : resolve(result));
    browser.stdio[3].write(JSON.stringify({ id: sent, method, params, sessionId }) + "\0");
  });
}

function tabFor(send, origin) {
  // Calls a function in the page, and gives its result.
  async function run(action, ...values) {
    const expression = `(${action})(...${JSON.stringify(values)})`;
    const { result, exceptionDetails } =
      await send("Runtime.evaluate", { expression, awaitPromise: true, returnByValue: true });
    if (exceptionDetails) throw new Error(result.description);
    return result.value;
  }

  async function keepTrying(action, words) {
    for (let tries = 0; tries < 600; tries++) {
      const found = await run(action, words);
      if (found) return found;
      await sleep(100);
    }
    throw new Error(`"${words}" never showed in: ${await run(() => document.body.innerText)}`);
  }

  const waitFor = words => keepTrying(it => document.body?.innerText.includes(it), words);

  async function click(label) {
    const point = await keepTrying(async it => {
      // A dialog has to finish opening, but the banner's picture never stops moving.
      const brief = document.getAnimations().filter(a => a.effect.getComputedTiming().endTime < 1000);
      await Promise.allSettled(brief.map(a => a.finished));
      const found = [...document.querySelectorAll("a, button")].find(e => e.innerText.trim() === it);
      found?.scrollIntoView({ block: "center" });
      const box = found?.getBoundingClientRect();
      return box && { x: box.x + box.width / 2, y: box.y + box.height / 2 };
    }, label);
    for (const type of ["mousePressed", "mouseReleased"]) {
      await send("Input.dispatchMouseEvent", { type, ...point, button: "left", clickCount: 1 });
    }
  }

  const visit = address => send("Page.navigate", { url: origin + address });

  // Gives a log to one of Setup's buttons, whose file field comes just after it.
  async function choose(button, log) {
    await send("Page.setInterceptFileChooserDialog", { enabled: true });
    await click(button);
    await run((label, text) => {
      const pressed = [...document.querySelectorAll("button")].find(e => e.innerText.trim() === label);
      const chosen = new DataTransfer(), field = pressed.nextElementSibling;
      chosen.items.add(new File([text], "log.json", { type: "application/json" }));
      field.files = chosen.files;
      field.dispatchEvent(new Event("change", { bubbles: true }));
    }, button, JSON.stringify(log));
  }

  async function restore(log) {
    await visit("/setup");
    await choose("Restore a backup", log);
    await click("Replace");
    await waitFor("Restored");
  }

  return { send, run, waitFor, click, visit, choose, restore };
}

export async function withTab(steps) {
  const profile = mkdtempSync(join(tmpdir(), "water-log-"));
  const browser = launch(profile), ended = once(browser, "close");
  const server = await serve(process.env.SITE);
  const command = connect(browser);
  try {
    const { targetId } = await command("Target.createTarget", { url: "about:blank" });
    const { sessionId } = await command("Target.attachToTarget", { targetId, flatten: true });
    const send = (method, params) => command(method, params, sessionId);
    await send("Page.enable");
    const window = { width: 1280, height: 1000, deviceScaleFactor: 1, mobile: false };
    await send("Emulation.setDeviceMetricsOverride", window);
    await steps(tabFor(send, `http://127.0.0.1:${server.address().port}`));
  } finally {
    server.close();
    command("Browser.close");
    await ended;
    rmSync(profile, { recursive: true, force: true, maxRetries: 10 });
  }
}
