#!/usr/bin/env node
// Opens the built site in Chromium as a player would, on the browser's own clock. There the first
// frame comes before the stage has been measured, which never happens in a page test.
import { spawn } from "node:child_process";
import { once } from "node:events";
import { existsSync, mkdtempSync, readFileSync, rmSync } from "node:fs";
import { createServer } from "node:http";
import { tmpdir } from "node:os";
import { extname, join } from "node:path";
import { setTimeout as sleep } from "node:timers/promises";

// Each is opened in the first of its windows, and then resized to any others.
const visits = [
  { address: "/", windows: [[1280, 800]] },
  { address: "/?wild=14", windows: [[1280, 800]] },
  { address: "/?reef=7", windows: [[390, 800]] },
  { address: "/?reef=16", windows: [[390, 800]] },
  { address: "/", windows: [[300, 200], [1280, 800]] },
];

const content_types = { ".html": "text/html", ".js": "text/javascript", ".css": "text/css" };

async function serve(site) {
  const server = createServer((request, response) => {
    const { pathname } = new URL(request.url, "http://127.0.0.1");
    const file = join(site, pathname === "/" ? "index.html" : pathname);
    if (!existsSync(file)) return response.writeHead(404).end();
    response.writeHead(200, { "content-type": content_types[extname(file)] ?? "text/plain" });
    response.end(readFileSync(file));
  });

  await once(server.listen(0, "127.0.0.1"), "listening");
  return server;
}

// `send` calls a method of the DevTools protocol, and `errors` collects the console's.
function start_chromium(profile) {
  const flags = ["--headless", "--remote-debugging-pipe", `--user-data-dir=${profile}`];
  if (process.env.STET_NO_BROWSER_SANDBOX === "1") flags.push("--no-sandbox");
  const child = spawn(process.env.CHROME_PATH ?? "chromium", flags, {
    stdio: ["ignore", "ignore", "ignore", "pipe", "pipe"],
    timeout: 300_000,
  });

  const calls = [], errors = [];
  let unread = "";
  child.stdio[4].setEncoding("utf8").on("data", text => {
    const messages = (unread + text).split("\0");
    unread = messages.pop();
    for (const { id, result, error, method, params } of messages.map(one => JSON.parse(one))) {
      if (error) calls[id].reject(new Error(error.message));
      else if (result) calls[id].resolve(result);
      else if (method === "Runtime.exceptionThrown") errors.push(params.exceptionDetails.exception);
      else if (method === "Runtime.consoleAPICalled" && params.type === "error") {
        errors.push(...params.args);
      } else if (method === "Log.entryAdded" && params.entry.level === "error") {
        errors.push({ value: `${params.entry.text} ${params.entry.url}` });
      }
    }
  });

  const send = (method, params, sessionId) => new Promise((resolve, reject) => {
    const id = calls.push({ resolve, reject }) - 1;
    child.stdio[3].write(JSON.stringify({ id, method, params, sessionId }) + "\0");
  });

  return { send, errors, exited: once(child, "exit") };
}

// This runs in the page. Each of these colors belongs to just one thing in the picture.
async function look() {
  for (let i = 0; i < 3; i++) await new Promise(requestAnimationFrame);
  const canvas = document.querySelector("#scene");
  if (!canvas) return null;
  const { data } = canvas.getContext("2d").getImageData(0, 0, canvas.width, canvas.height);
  const pixels = new Uint32Array(data.buffer);
  const has = (...rgb) => pixels.includes(new Uint32Array(Uint8Array.of(...rgb, 255).buffer)[0]);
  const seen = { star: has(245, 138, 46), shell: has(244, 241, 250), food: has(156, 240, 90) };
  return {
    missing: Object.keys(seen).filter(name => !seen[name]),
    has_notice: document.body.innerText.includes("Something went wrong"),
  };
}

async function faults_of({ send, errors }, url, windows) {
  const { targetId } = await send("Target.createTarget", { url: "about:blank" });
  const { sessionId } = await send("Target.attachToTarget", { targetId, flatten: true });
  const call = (method, params) => send(method, params, sessionId);
  const resize = ([width, height]) => call("Emulation.setDeviceMetricsOverride", {
    width, height, deviceScaleFactor: 2, mobile: false,
  });

  async function look_until(is_done) {
    const question = { expression: `(${look})()`, awaitPromise: true, returnByValue: true };
    for (const deadline = Date.now() + 30_000; ; await sleep(100)) {
      const sight = (await call("Runtime.evaluate", question)).result.value;
      if (sight && is_done(sight) || Date.now() > deadline) return sight;
    }
  }

  await call("Runtime.enable");
  await call("Log.enable");
  await resize(windows[0]);
  await call("Page.navigate", { url });
  for (const size of windows.slice(1)) {
    await look_until(() => true);
    await resize(size);
  }

  const sight = await look_until(sight => sight.has_notice || sight.missing.length === 0);
  await send("Target.closeTarget", { targetId });
  return [
    ...(sight?.missing ?? ["page"]).map(name => `no ${name}`),
    ...(sight?.has_notice ? ["a notice"] : []),
    ...errors.splice(0).map(error => `${error.description ?? error.value}`.split("\n")[0]),
  ];
}

const server = await serve(process.env.SITE);
const profile = mkdtempSync(join(tmpdir(), "first-load-"));
const chromium = start_chromium(profile);
try {
  for (const { address, windows } of visits) {
    const url = `http://127.0.0.1:${server.address().port}${address}`;
    const faults = await faults_of(chromium, url, windows);
    const sizes = windows.map(size => size.join(" by ")).join(", then ");
    console.log(`${address} at ${sizes}: ${faults.join(", ") || "all there"}`);
    if (faults.length > 0) process.exitCode = 1;
  }
} finally {
  chromium.send("Browser.close");
  await chromium.exited;
  server.close();
  rmSync(profile, { recursive: true, force: true, maxRetries: 10 });
}
