#!/usr/bin/env node
// Restarts Chromium's graphics under the built site, which wipes its canvases. This looks only at
// screenshots, since Chromium takes a canvas off the GPU once its pixels have been read.
import assert from "node:assert/strict";
import { setTimeout as sleep } from "node:timers/promises";
import { open_browser, with_site } from "./chromium.mjs";

// This runs in the page, and gives the average color of each small square of the stage.
async function squares_of(png) {
  const bytes = Uint8Array.from(atob(png), letter => letter.charCodeAt(0));
  const { x, y, width, height } = document.querySelector(".stage").getBoundingClientRect();
  const picture = await createImageBitmap(new Blob([bytes]), x, y, width, height);
  const pen = new OffscreenCanvas(width, height).getContext("2d", { willReadFrequently: true });
  pen.drawImage(picture, 0, 0);

  const side = 8, colors = [];
  for (let top = 0; top + side <= height; top += side) {
    for (let left = 0; left + side <= width; left += side) {
      const sums = [0, 0, 0, 0];
      pen.getImageData(left, top, side, side).data.forEach((value, i) => sums[i % 4] += value);
      colors.push(sums.map(sum => sum / side ** 2));
    }
  }

  return colors;
}

async function look(tab) {
  const { data } = await tab.call("Page.captureScreenshot");
  return tab.until(squares_of, data);
}

// Edges come out a little different once Chromium has given up on the GPU.
function expect_same(seen, wanted, what) {
  assert.equal(seen.length, wanted.length);
  const wrong = seen.filter((color, i) => color.some((it, j) => Math.abs(it - wanted[i][j]) > 16));
  console.log(`${what}: ${wrong.length} of ${seen.length} squares are wrong`);
  if (wrong.length > 0) process.exitCode = 1;
}

// With reduced motion nothing sways, so a paused star's picture is always the same.
async function open(chromium, url) {
  const tab = await open_browser(chromium, 1280, 800);
  const features = [{ name: "prefers-reduced-motion", value: "reduce" }];
  await tab.call("Emulation.setEmulatedMedia", { features });
  await tab.call("Page.navigate", { url });
  return tab;
}

await with_site(async (chromium, origin) => {
  const tab = await open(chromium, `${origin}/?reef=4`);
  await tab.click("#arm-6");
  await tab.until(() => document.querySelector("#turn-9"));
  await tab.click("#turn-6");
  await tab.shows("1 2 0/2 6");
  await sleep(1000);
  const before = await look(tab);
  assert.ok(before.some(([r, g, b]) => r < 40 && g > 90 && b > 110), "there's no water");
  assert.ok(before.some(([r, g, b]) => r > 140 && g < 90 && b > 90), "there's no coral");

  for (const what of ["a reset", "a second reset"]) {
    await chromium.send("Browser.crashGpuProcess");
    await sleep(2000);
    expect_same(await look(tab), before, what);
    await tab.shows("1 2 0/2 6");
    await tab.until(() => document.querySelector(".slider input").max === "9");
  }

  await tab.click("#arm-8");
  await tab.shows("2 2 2/2 13");
  await tab.until(() => document.querySelectorAll(".finish .won").length === 3);
  assert.deepEqual(chromium.errors, []);
});

// Whatever the page is doing around a reset, it has to end up showing just what a reload would.
const doings = {
  async reset(_, chromium) { await chromium.send("Browser.crashGpuProcess"); },
  async pause() { await sleep(300); },
  async resize(tab) { await tab.resize(390, 800); },
  async "no room"(tab) { await tab.resize(300, 200); },
  async wait(tab) { await tab.click("#wait"); },
  async "another reef"(tab) {
    await tab.click("[aria-label=Reefs]");
    await tab.click("#reef-7");
  },
};

const runs = [
  ["reset", "resize"],
  ["reset", "another reef"],
  ["wait", "reset", "pause", "reset"],
  ["no room", "reset", "pause", "resize"],
  ["resize", "another reef", "pause", "reset", "wait"],
];

// Chromium gives up on the GPU after a few resets, so each run starts it afresh.
for (const run of runs) {
  await with_site(async (chromium, origin) => {
    const tab = await open(chromium, `${origin}/?reef=4`);
    await tab.middle_of("#wait");
    await sleep(1000);
    for (const doing of run) await doings[doing](tab, chromium);
    await tab.call("Input.dispatchMouseEvent", { type: "mouseMoved", x: 0, y: 0 });
    await sleep(2000);
    const seen = await look(tab);

    await tab.call("Page.navigate", { url: await tab.until(() => location.href) });
    await tab.middle_of("#wait");
    await sleep(1000);
    expect_same(seen, await look(tab), run.join(", "));
    assert.deepEqual(chromium.errors, []);
  });
}
