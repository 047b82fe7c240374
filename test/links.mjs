#!/usr/bin/env node
// Copies and opens links in the built site, in browsers that refuse to copy, which a page test
// can't do.
import assert from "node:assert/strict";
import { longest_link, open_browser, with_site } from "./chromium.mjs";

// Opens `url` on a phone. `refusal` is how that browser refuses to copy.
async function open(chromium, url, refusal) {
  const tab = await open_browser(chromium, 390, 800);
  if (refusal === "denied") {
    await tab.deny_clipboard();
  } else if (refusal === "no clipboard") {
    // Without the clipboard's API, Stet tries the older way to copy.
    const source = "delete Navigator.prototype.clipboard; document.execCommand = () => false";
    await tab.call("Page.addScriptToEvaluateOnNewDocument", { source });
  }

  await tab.call("Page.navigate", { url });
  return tab;
}

async function copy_by_hand(tab) {
  await tab.click(".copy");
  const { link, ...seen } = await tab.until(() => {
    const field = document.querySelector("#link"), dialog = field?.closest("dialog");
    return field && {
      link: field.value,
      is_selected: document.activeElement === field
        && field.selectionEnd - field.selectionStart === field.value.length,
      says_copied: /copied/i.test(document.body.innerText),
      spills: dialog.getBoundingClientRect().right > 390
        || [document.documentElement, dialog, field].some(box => box.scrollWidth > box.clientWidth),
    };
  });

  assert.deepEqual(seen, { is_selected: true, says_copied: false, spills: false });
  assert.ok(link.length <= 2000);
  await tab.close();
  return link;
}

await with_site(async (chromium, origin) => {
  for (const refusal of ["denied", "no clipboard"]) {
    const first = await open(chromium, `${origin}/?reef=7`, refusal);
    await first.click("#arm-3");
    await first.shows("1 2 2/3 9");
    const second = await open(chromium, await copy_by_hand(first));
    await second.shows("1 2 2/3 9");
    await second.close();
    console.log(`${refusal}: the link was shown, and opened`);
  }

  const longest = origin + longest_link;
  assert.equal(await copy_by_hand(await open(chromium, longest, "denied")), longest);
  console.log(`a link of ${longest.length} characters was opened, and shown again`);
  assert.deepEqual(chromium.errors, []);
});
