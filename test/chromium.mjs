// Serves the built site and drives Chromium, for the scripts beside this file.
import assert from "node:assert/strict";
import { spawn } from "node:child_process";
import { once } from "node:events";
import { existsSync, mkdtempSync, readFileSync, rmSync } from "node:fs";
import { createServer } from "node:http";
import { tmpdir } from "node:os";
import { extname, join } from "node:path";
import { setTimeout as sleep } from "node:timers/promises";

// The longest swim, on the largest reef. Its checksum was worked out with zlib.
export const longest_link =
  `/?reef=16&swim=1000-helped-${"rzzzzzzzzzzzzzzzzzzz".repeat(50)}-da4a4c38`;

const content_types = { ".html": "text/html", ".js": "text/javascript", ".css": "text/css" };

async function serve(site) {
  const server = createServer((request, response) => {
    const { pathname } = new URL(request.url, "http://127.0.0.1");
    const file = join(site, pathname === "/" ? "index.html" : pathname);
    if (!existsSync(file)) return response.writeHead(404).end();
    response.writeHead(200, { "content-type": content_types[extname(file)] ?? "text/plain" });
    response.end(readFileSync(file));
  });

  await once(server.listen(0, "127.0.0.1"), "listening");
  return server;
}

// `send` calls a method of the DevTools protocol, and `errors` collects the console's.
function start_chromium(profile) {
  const flags = ["--headless", "--remote-debugging-pipe", `--user-data-dir=${profile}`];
  if (process.env.STET_NO_BROWSER_SANDBOX === "1") flags.push("--no-sandbox");
  const child = spawn(process.env.CHROME_PATH ?? "chromium", flags, {
    stdio: ["ignore", "ignore", "ignore", "pipe", "pipe"],
    timeout: 300_000,
  });

  const calls = [], errors = [];
  let unread = "";
  child.stdio[4].setEncoding("utf8").on("data", text => {
    const messages = (unread + text).split("\0");
    unread = messages.pop();
    for (const { id, result, error, method, params } of messages.map(one => JSON.parse(one))) {
      if (error) calls[id].reject(new Error(error.message));
      else if (result) calls[id].resolve(result);
      else if (method === "Runtime.exceptionThrown") errors.push(params.exceptionDetails.exception);
      else if (method === "Runtime.consoleAPICalled" && params.type === "error") {
        errors.push(...params.args);
      } else if (method === "Log.entryAdded" && params.entry.level === "error") {
        errors.push({ value: `${params.entry.text} ${params.entry.url}` });
      }
    }
  });

  const send = (method, params, sessionId) => new Promise((resolve, reject) => {
    const id = calls.push({ resolve, reject }) - 1;
    child.stdio[3].write(JSON.stringify({ id, method, params, sessionId }) + "\0");
  });

  return { send, errors, exited: once(child, "exit") };
}

// Gives `use` a Chromium with nothing saved, and the site's origin.
export async function with_site(use) {
  const server = await serve(process.env.SITE);
  const profile = mkdtempSync(join(tmpdir(), "swimming-"));
  const chromium = start_chromium(profile);
  try {
    await use(chromium, `http://127.0.0.1:${server.address().port}`);
  } finally {
    chromium.send("Browser.close");
    await chromium.exited;
    server.close();
    rmSync(profile, { recursive: true, force: true, maxRetries: 10 });
  }
}

// Opens a blank tab in a browser of its own. Unless `device` says otherwise, that's a phone's if
// the first window is upright.
export async function open_browser({ send }, width, height, device = {}) {
  const { pixel_ratio = 1, mobile = width < height } = device;
  const { browserContextId } = await send("Target.createBrowserContext");
  const { targetId } = await send("Target.createTarget", { url: "about:blank", browserContextId });
  const { sessionId } = await send("Target.attachToTarget", { targetId, flatten: true });
  const call = (method, params) => send(method, params, sessionId);
  const resize = (width, height) => call("Emulation.setDeviceMetricsOverride", {
    width, height, deviceScaleFactor: pixel_ratio, mobile,
  });

  for (const domain of ["Runtime", "Log", "Page"]) await call(`${domain}.enable`);
  await resize(width, height);

  // Runs `look` in the page until its answer `is_done`, or time is up, and gives the last answer.
  async function poll(is_done, seconds, look, ...args) {
    const expression = `(${look})(...${JSON.stringify(args)})`;
    const question = { expression, awaitPromise: true, returnByValue: true };
    for (const deadline = Date.now() + seconds * 1000; ; await sleep(100)) {
      const { value } = (await call("Runtime.evaluate", question)).result;
      if (is_done(value) || Date.now() > deadline) return value;
    }
  }

  // Runs `look` in the page until it gives something.
  async function until(look, ...args) {
    return await poll(Boolean, 60, look, ...args)
      || assert.fail(`the page never gave (${look})(...${JSON.stringify(args)})`.slice(0, 1000));
  }

  const middle_of = selector => until(selector => {
    const box = document.querySelector(`${selector}:not([aria-disabled=true])`)
      ?.getBoundingClientRect();
    return box && { x: box.x + box.width / 2, y: box.y + box.height / 2 };
  }, selector);

  async function click(selector) {
    const at = await middle_of(selector);
    for (const type of ["mousePressed", "mouseReleased"]) {
      await call("Input.dispatchMouseEvent", { type, ...at, button: "left", clickCount: 1 });
    }
  }

  // The twitches, the par, the food and the turn.
  const shows = tally => until(tally => {
    return [...document.querySelectorAll(".tally dd")].map(dd => dd.innerText).join(" ") === tally;
  }, tally);

  // Granting no permissions denies them all, the clipboard's among them.
  const deny_clipboard = () => send("Browser.grantPermissions", {
    permissions: [], browserContextId,
  });

  const close = () => send("Target.disposeBrowserContext", { browserContextId });
  return { call, resize, poll, until, middle_of, click, shows, deny_clipboard, close };
}
