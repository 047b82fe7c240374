#!/usr/bin/env node
// Copies and opens links in the built site, in browsers that refuse to copy, which a page test
// can't do.
import assert from "node:assert/strict";
import { setTimeout as sleep } from "node:timers/promises";
import { with_site } from "./chromium.mjs";

// Opens `url` on a phone, in a browser of its own. `refusal` is how that browser refuses to copy.
async function open({ send }, url, refusal) {
  const { browserContextId } = await send("Target.createBrowserContext");
  const { targetId } = await send("Target.createTarget", { url: "about:blank", browserContextId });
  const { sessionId } = await send("Target.attachToTarget", { targetId, flatten: true });
  const call = (method, params) => send(method, params, sessionId);
  for (const domain of ["Runtime", "Log", "Page"]) await call(`${domain}.enable`);
  await call("Emulation.setDeviceMetricsOverride", {
    width: 390, height: 800, deviceScaleFactor: 1, mobile: true,
  });

  if (refusal === "denied") {
    await send("Browser.grantPermissions", { permissions: [], browserContextId });
  } else if (refusal === "no clipboard") {
    // Without the clipboard's API, Stet tries the older way to copy.
    const source = "delete Navigator.prototype.clipboard; document.execCommand = () => false";
    await call("Page.addScriptToEvaluateOnNewDocument", { source });
  }

  await call("Page.navigate", { url });

  // Runs `look` in the page until it gives something.
  async function until(look, ...args) {
    const expression = `(${look})(...${JSON.stringify(args)})`;
    for (const deadline = Date.now() + 60_000; Date.now() < deadline; await sleep(100)) {
      const { result } = await call("Runtime.evaluate", { expression, returnByValue: true });
      if (result.value) return result.value;
    }

    assert.fail(`the page never gave ${expression}`);
  }

  async function click(selector) {
    const at = await until(selector => {
      const box = document.querySelector(`${selector}:not([aria-disabled=true])`)
        ?.getBoundingClientRect();
      return box && { x: box.x + box.width / 2, y: box.y + box.height / 2 };
    }, selector);
    for (const type of ["mousePressed", "mouseReleased"]) {
      await call("Input.dispatchMouseEvent", { type, ...at, button: "left", clickCount: 1 });
    }
  }

  // The twitches, the par, the food and the turn.
  const shows = tally => until(tally => {
    return [...document.querySelectorAll(".tally dd")].map(dd => dd.innerText).join(" ") === tally;
  }, tally);

  const close = () => send("Target.disposeBrowserContext", { browserContextId });
  return { until, click, shows, close };
}

async function copy_by_hand(tab) {
  await tab.click(".copy");
  const { link, ...seen } = await tab.until(() => {
    const field = document.querySelector("#link"), dialog = field?.closest("dialog");
    return field && {
      link: field.value,
      is_selected: document.activeElement === field
        && field.selectionEnd - field.selectionStart === field.value.length,
      says_copied: /copied/i.test(document.body.innerText),
      spills: dialog.getBoundingClientRect().right > 390
        || [document.documentElement, dialog, field].some(box => box.scrollWidth > box.clientWidth),
    };
  });

  assert.deepEqual(seen, { is_selected: true, says_copied: false, spills: false });
  assert.ok(link.length <= 2000);
  await tab.close();
  return link;
}

await with_site(async (chromium, origin) => {
  for (const refusal of ["denied", "no clipboard"]) {
    const first = await open(chromium, `${origin}/?reef=7`, refusal);
    await first.click("#arm-3");
    await first.shows("1 2 2/3 9");
    const second = await open(chromium, await copy_by_hand(first));
    await second.shows("1 2 2/3 9");
    await second.close();
    console.log(`${refusal}: the link was shown, and opened`);
  }

  // The longest swim, on the largest reef. Its checksum was worked out with zlib.
  const longest = `${origin}/?reef=16&swim=1000-helped-${"rzzzzzzzzzzzzzzzzzzz".repeat(50)}-da4a4c38`;
  assert.equal(await copy_by_hand(await open(chromium, longest, "denied")), longest);
  console.log(`a link of ${longest.length} characters was opened, and shown again`);
  assert.deepEqual(chromium.errors, []);
});
