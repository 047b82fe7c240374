#!/usr/bin/env node
// Opens the built site in Chromium as a player would, on the browser's own clock. There the first
// frame comes before the stage has been measured, which never happens in a page test.
import { open_browser, with_site } from "./chromium.mjs";

// Each is opened in the first of its windows, and then resized to any others.
const visits = [
  { address: "/", windows: [[1280, 800]] },
  { address: "/?wild=14", windows: [[1280, 800]] },
  { address: "/?reef=7", windows: [[390, 800]] },
  { address: "/?reef=16", windows: [[390, 800]] },
  { address: "/", windows: [[300, 200], [1280, 800]] },
];

// This runs in the page. Each of these colors belongs to just one thing in the picture.
async function look() {
  for (let i = 0; i < 3; i++) await new Promise(requestAnimationFrame);
  const canvas = document.querySelector("#scene");
  if (!canvas) return null;
  const { data } = canvas.getContext("2d").getImageData(0, 0, canvas.width, canvas.height);
  const pixels = new Uint32Array(data.buffer);
  const has = (...rgb) => pixels.includes(new Uint32Array(Uint8Array.of(...rgb, 255).buffer)[0]);
  const seen = { star: has(245, 138, 46), shell: has(244, 241, 250), food: has(156, 240, 90) };
  return {
    missing: Object.keys(seen).filter(name => !seen[name]),
    has_notice: document.body.innerText.includes("Something went wrong"),
  };
}

async function faults_of(chromium, url, [first_window, ...later_windows]) {
  const tab = await open_browser(chromium, ...first_window, { pixel_ratio: 2, mobile: false });
  await tab.call("Page.navigate", { url });
  for (const size of later_windows) {
    await tab.poll(Boolean, 30, look);
    await tab.resize(...size);
  }

  const sight = await tab.poll(seen => seen?.has_notice || seen?.missing?.length === 0, 30, look);
  await tab.close();
  const errors = chromium.errors.splice(0);
  return [
    ...(sight?.missing ?? ["page"]).map(name => `no ${name}`),
    ...(sight?.has_notice ? ["a notice"] : []),
    ...errors.map(error => `${error.description ?? error.value}`.split("\n")[0]),
  ];
}

await with_site(async (chromium, origin) => {
  for (const { address, windows } of visits) {
    const faults = await faults_of(chromium, origin + address, windows);
    const sizes = windows.map(size => size.join(" by ")).join(", then ");
    console.log(`${address} at ${sizes}: ${faults.join(", ") || "all there"}`);
    if (faults.length > 0) process.exitCode = 1;
  }
});
