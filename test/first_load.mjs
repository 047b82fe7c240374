#!/usr/bin/env node
// Opens the built site in Chromium as a player would, on the browser's own clock. There the first
// frame comes before the stage has been measured, which never happens in a page test.
import { setTimeout as sleep } from "node:timers/promises";
import { with_site } from "./chromium.mjs";

// Each is opened in the first of its windows, and then resized to any others.
const visits = [
  { address: "/", windows: [[1280, 800]] },
  { address: "/?wild=14", windows: [[1280, 800]] },
  { address: "/?reef=7", windows: [[390, 800]] },
  { address: "/?reef=16", windows: [[390, 800]] },
  { address: "/", windows: [[300, 200], [1280, 800]] },
];

// This runs in the page. Each of these colors belongs to just one thing in the picture.
async function look() {
  for (let i = 0; i < 3; i++) await new Promise(requestAnimationFrame);
  const canvas = document.querySelector("#scene");
  if (!canvas) return null;
  const { data } = canvas.getContext("2d").getImageData(0, 0, canvas.width, canvas.height);
  const pixels = new Uint32Array(data.buffer);
  const has = (...rgb) => pixels.includes(new Uint32Array(Uint8Array.of(...rgb, 255).buffer)[0]);
  const seen = { star: has(245, 138, 46), shell: has(244, 241, 250), food: has(156, 240, 90) };
  return {
    missing: Object.keys(seen).filter(name => !seen[name]),
    has_notice: document.body.innerText.includes("Something went wrong"),
  };
}

async function faults_of({ send, errors }, url, windows) {
  const { targetId } = await send("Target.createTarget", { url: "about:blank" });
  const { sessionId } = await send("Target.attachToTarget", { targetId, flatten: true });
  const call = (method, params) => send(method, params, sessionId);
  const resize = ([width, height]) => call("Emulation.setDeviceMetricsOverride", {
    width, height, deviceScaleFactor: 2, mobile: false,
  });

  async function look_until(is_done) {
    const question = { expression: `(${look})()`, awaitPromise: true, returnByValue: true };
    for (const deadline = Date.now() + 30_000; ; await sleep(100)) {
      const sight = (await call("Runtime.evaluate", question)).result.value;
      if (sight && is_done(sight) || Date.now() > deadline) return sight;
    }
  }

  await call("Runtime.enable");
  await call("Log.enable");
  await resize(windows[0]);
  await call("Page.navigate", { url });
  for (const size of windows.slice(1)) {
    await look_until(() => true);
    await resize(size);
  }

  const sight = await look_until(sight => sight.has_notice || sight.missing.length === 0);
  await send("Target.closeTarget", { targetId });
  return [
    ...(sight?.missing ?? ["page"]).map(name => `no ${name}`),
    ...(sight?.has_notice ? ["a notice"] : []),
    ...errors.splice(0).map(error => `${error.description ?? error.value}`.split("\n")[0]),
  ];
}

await with_site(async (chromium, origin) => {
  for (const { address, windows } of visits) {
    const faults = await faults_of(chromium, origin + address, windows);
    const sizes = windows.map(size => size.join(" by ")).join(", then ");
    console.log(`${address} at ${sizes}: ${faults.join(", ") || "all there"}`);
    if (faults.length > 0) process.exitCode = 1;
  }
});
