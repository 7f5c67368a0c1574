#!/usr/bin/env node
// A click that starts a second after another works, even from a mouse that's set so slow that it
// calls the two a double click. A page test can't choose a click's count.
import assert from "node:assert";
import { setTimeout as sleep } from "node:timers/promises";
import { withBrowser } from "./lib/chromium.mjs";

await withBrowser(async openTab => {
  const tab = await openTab({ width: 390, height: 844 });
  await tab.say(22);

  // "That fish was mostly air" is here, and then Say it is.
  const spot = { x: 334, y: 695, button: "left" };
  for (const clickCount of [1, 2]) {
    await sleep(1000);
    for (const type of ["mousePressed", "mouseReleased"]) {
      await tab.send("Input.dispatchMouseEvent", { type, clickCount, ...spot });
    }
  }

  await sleep(1000);
  assert.equal(await tab.run(() => document.querySelector("#applause").textContent), "325");
});
