#!/usr/bin/env node
// Double-clicks in the built site, on the browser's own clock. There the second click can come
// while the page is still busy with the first, which never happens in a page test.
import assert from "node:assert/strict";
import { setTimeout as sleep } from "node:timers/promises";
import { open_browser, with_site } from "./chromium.mjs";

// These don't wait for the page to answer one event before they send the next.
const pointers = {
  mouse: (tab, at, clickCount) => ["mousePressed", "mouseReleased"].map(type => {
    return tab.call("Input.dispatchMouseEvent", { type, ...at, button: "left", clickCount });
  }),
  finger: (tab, at) => [["touchStart", [{ ...at, radiusX: 12, radiusY: 12 }]], ["touchEnd", []]]
    .map(([type, touchPoints]) => tab.call("Input.dispatchTouchEvent", { type, touchPoints })),
};

// Each opens a dialog, and names what closes it. A wild reef takes a while to grow.
const dialogs = [
  ["[aria-label=Reefs]", "#reef-7"],
  ["[aria-label=Reefs]", "dialog footer button"],
  [".copy", "dialog header button"],
];

await with_site(async (chromium, origin) => {
  for (const [name, press] of Object.entries(pointers)) {
    const tab = await open_browser(chromium, 1280, 800);

    // "Copy link" opens its dialog only in a browser that won't copy.
    await tab.deny_clipboard();
    await tab.call("Page.navigate", { url: origin });
    for (const [opener, closer] of dialogs) {
      await tab.click("#wait");
      await tab.click(opener);
      await tab.middle_of(closer);
      await sleep(1000);

      const saved = () => tab.until(() => ({ ...localStorage }));
      const before = await saved(), at = await tab.middle_of(closer);
      const first = press(tab, at, 1);
      await sleep(50);
      await Promise.all([...first, ...press(tab, at, 2)]);
      await tab.until(() => !document.querySelector("dialog"));
      await sleep(1000);
      assert.deepEqual(await saved(), before, `${name}, twice on ${closer}`);
      console.log(`${name}, twice on ${closer}: no swim changed`);
    }

    await tab.close();
  }

  assert.deepEqual(chromium.errors, []);
});
