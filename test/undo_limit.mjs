#!/usr/bin/env node
// Goes past Undo's limit of 1,000 steps in the built site, which would take minutes in a page test.
import assert from "node:assert/strict";
import { longest_link, open_browser, with_site } from "./chromium.mjs";

// Gives whether the button is still offered afterward.
async function press(tab, label, times) {
  const { is_offered } = await tab.until(async (label, times) => {
    const button = [...document.querySelectorAll("button")].find(it => it.textContent === label);
    if (!button) return null;
    for (let i = 0; i < times; i++) button.click();
    await new Promise(requestAnimationFrame);
    return { is_offered: button.getAttribute("aria-disabled") !== "true" };
  }, label, times);

  return is_offered;
}

const ends_on = (tab, turn) => tab.until(turn => {
  return document.querySelector("[aria-label='Turn shown']").max === `${turn}`;
}, turn);

await with_site(async (chromium, origin) => {
  const tab = await open_browser(chromium, 1280, 800);
  await tab.call("Page.navigate", { url: origin });
  await press(tab, "Wait", 1001);
  await tab.shows("0 1 0/1 1001");
  assert.equal(await press(tab, "Undo", 1001), false);
  await tab.shows("0 1 0/1 1");
  await ends_on(tab, 1);
  console.log("Undo took back 1,000 of 1,001 waits");

  await tab.call("Page.navigate", { url: `${origin}/?reef=16` });
  await tab.shows("0 3 0/5 0");
  await press(tab, "Wait", 1);
  await ends_on(tab, 1);
  await tab.call("Page.navigate", { url: origin + longest_link });
  await tab.until(() => document.body.innerText.includes("The link replaced your swim"));
  await press(tab, "Wait", 1001);
  assert.equal(await press(tab, "Undo", 1000), true);
  await ends_on(tab, 1001);
  assert.equal(await press(tab, "Undo", 1), false);
  await ends_on(tab, 1);
  console.log("a swim that a link replaced came back after 1,001 other steps");
  assert.deepEqual(chromium.errors, []);
});
